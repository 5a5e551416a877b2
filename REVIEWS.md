# Reviews
Each review describes the commit that it names. Bugs 1, 3, 5 and 6, and the gap about bit errors, have been mended since. Bug 2 now needs two or more idle bits between characters. The rest still stand, and NOTES.md and README.md give them as limits.

## 2027-01-09, at 05db206
I drove the public calls from a caller of my own, with about 150,000 waveforms that were built from known text. They covered first adoption from prose and banners, changes of speed and format, gaps between characters, binary data, repeated characters, random lists, and breaks among queued bytes on four timers. Nothing panicked, no break lost or reordered a byte, and no list let a wrong setting through. I didn't repeat README.md's figures for noise, hum or speed.

Below, the timer runs at 1 MHz with the default options, and consoles are 8N1, unless it says otherwise. To "greet" is to put out 20 idle bits, `User Access Verification`, CR, LF, `Username: ` and 50 idle bits. The "answer" is `admin` and CR. Bugs 1 to 3 were also seen with the project's own `Device`.

### Bugs
1. **A console that slows down, and pauses between characters, loses its first words and may not be found.**
   - Input: a 38,400 console greets. It changes to 9600, idles for 20 bits, and prints `Username: ` with 10 idle bits after each character (`say(text, gap: 10)`). The answer is then sent.
   - Right: the line adopts 9600 8N1, gives `Username: ` after the notice, and is understood. A line with no settings does so from the same signal, and so does this one with gaps of 6 bits or less. NOTES.md says that after a change of speed the first characters come out "again correctly after the notice".
   - Seen: the line stays at 38,400, and the console hears none of the answer. Gaps of 8, 20 and 100 bits do the same, as do `Password: ` and a change from 57,600 to 19,200. Longer text is found, but its start is missing and isn't counted as lost. From 57,600 to 19,200 with gaps of 20 bits, the greeting comes out after the notice as `r Access Verification…`.
2. **A steady console that repeats one character can be left unable to read the line.**
   - Input: the timer runs at 921,600 Hz, and the console is `Device(8.1, :seven_odd)`, which is 113,778 baud, or 1.2% under 115,200. It greets with 28 idle bits first instead of 20, prints 200 `q`s (a VT100's ruled line), and idles for 50 bits. The answer is then sent.
   - Right: the console hears the answer. Its clock never moved, the wire is clean, and rule 5 holds "also while it repeats itself".
   - Seen: `measured_baud` goes from 112,934 to 108,648, which is 4.5% slow. The console hears `admi`, a bad frame and CR. `a` in 7E1 does the same. At 1 MHz, `Device(94.0 / 11.0, :eight_odd)` with 27 idle bits first and 200 bytes of 0xE1 hears only `mi`.
   - It's narrow. In every case that failed, characters came a whole number of ticks apart, and only one or two starting phases in ten did it.
3. **A line that hears its own output walks away from its console's speed.**
   - Input: a 115,200 console greets. The cable then comes loose, and the input picks up the output, one tick late, as with crosstalk or a loopback plug. The program sends `show version` and CR 992 times, each as soon as `unsent` is 0, which takes about a second. The console is then plugged in again, and the answer is sent.
   - Right: the speed stays within 2% and the console hears the answer, by rule 7, whose only limit is hum. README.md's wider limit, for noise that makes a run of well-formed characters, might be read to cover this. But nothing here was at another speed until the line itself moved.
   - Seen: `measured_baud` is over 2% off after 41 commands, and is 120,576 after 992. The console hears `a`, three wrong bytes and two bad frames. It depends on the text: 3 of 24 tries got this far, and 9 went over 2%.
4. **`forget` can shorten a break that has begun.**
   - Input: a 115,200 console greets, changes to 1200 and greets again. A break of 1 ms is asked for 500 ticks before the line adopts 1200. `forget` is called a tick after the notice.
   - Right: the pin is low for two frames at 1200 baud, about 16,667 ticks, as it is without that call. NOTES.md says that the low is stretched, and that "nothing shortens a break that has begun, including `forget`".
   - Seen: it's low for 1,000 ticks, and the console takes it for the byte 0xFF.

### Known gaps, for the owner to decide
The documents allow each of these. I saw them all, and each could hurt a user.
- **A short break can reach a console as a character.** A line at 115,200 whose console has changed to 1200 and printed only `> ` sends a break of 1 ms, and the console reads 0xFF. That also happens when a list has refused 1200, though `refused` then names that speed. Rule 14 states no such limit.
- **A break that's dropped looks like one that was sent.** Send a byte, ask for a break while it's going out, and call `forget`. `send_break` succeeds, `has_break` turns false, and the pin never gives the break. This belongs with the open question in NOTES.md.
- **A clean console's first characters can vanish uncounted.** At 9600 with two stop bits, 60 `0`s, CR, LF and the greeting come out from the LF on, and `lost` is 0. Rows of spaces, `x`, `<` or `~` can do the same. NOTES.md says that what came before the run isn't counted, but not that this happens on a clean wire.
- **A change from 8N1 to 7E1 gives wrong bytes with no error.** A whole greeting came out with wrong top bits, and the console heard only the `i` of the answer. A console that's waiting at its prompt never prints the 64 characters that would put it right.
- **A seven-bit line drops each sent byte's top bit.** `é` in UTF-8 arrives as `C)`. Only the comment on `send` said so.

## 2027-01-09, at 4474987
This review looked where the one above didn't: at noise on a console that's talking, hum, gaps of part of a bit, uneven edges, long drifts, consoles that are too fast for the timer, and real files. Its terms and defaults are the same. I ran about 500,000 waveforms through a caller of my own, and saw each bug with the project's `Device` too.

These did no harm:
- 12 MB of real files, mostly binary, and 200,000 received breaks.
- 30,000 steady square waves, 6,000 with jitter, 2,000 of mains hum with harmonics, and 2,400 floating inputs.
- Bursts of hum at speeds that aren't listed.
- Any one wrong bit in a text, in each format.
- Changes of speed by up to a fifth, and `characters_to_adopt` from 4 to 300.

Nothing panicked. The demo works, and both benchmarks match README.md. I didn't repeat its table for hum.

### Bugs
5. **Light noise changes a working 8O1 or 8E1 line to 8N1, even when every spike is voted out.**
   - Input: a 9600 8O1 console greets. It prints `Unauthorized access to this device is prohibited, and all connections are monitored and recorded.`, CR, LF and `Username: `. Those samples, from a new `Device`'s `record`, go through `add_spikes(width: 20, spacing: 520, seed: 35)`, so a spike is a fifth of a bit. After 50 idle bits, the answer is sent.
   - Right: the line stays at 8O1, and the console hears the answer. README.md says that noise "doesn't change how the line sends". Its limit is noise that makes a run of characters, but this noise made none, and didn't cause one error.
   - Seen: every byte is right up to `recorde`, and then comes a notice of 9600 8N1. Half of the rest are framing errors, and the console hears `V` and four bad frames. It's waiting at its prompt, so it prints nothing that would put the line right.
   - 3 seeds of 500 did this. In 600 characters of prose, with about one such spike to a character, 36 of about 800 lines in 8E1 or 8O1 changed format. They change back if the console goes on talking. Three spikes of 0.4 bits can be enough.
6. **One spike in a row of spaces moves the sending speed by 6%, if the console leaves part of a bit between characters.**
   - Input: a 9600 console greets. It prints 66 spaces, CR, LF and `Router>`, with a quarter of a bit of idle after each character. The input is high for 52 ticks from 26 ticks into the sixth space's start bit. After 50 idle bits, the answer is sent.
   - Right: the console hears the answer, as it does without the spike. Its clock never moved, and rule 5 holds "also while it repeats itself". README.md lets interference that looks like a repeated character be followed, but this was one spike.
   - Seen: `measured_baud` goes from 9600 to 9054, and the console hears six bad frames.
   - Gaps of 0.2 and 0.3 bits do the same, as do rows of `0`, and rows of `.` at 0.3. About 1 place in 16 for the spike does it. Gaps of 0, 0.125, 0.5 and 1 bit didn't. Unlike bug 2, it happens at 104 ticks a bit.
7. **A clean 8N1 console that draws a box is changed to 7O1.**
   - Input: a 9600 console greets. It prints `┌─[ Fans 1/2 ]`, 64 of `─` and `┐` in code page 437, as a BIOS does (0xDA, 0xC4 and 0xBF), and then CR, LF and `Select: `. The answer is then sent.
   - Right: every byte comes out as it was sent, and the console hears the answer. It never changed, and the line had read both parities from it. NOTES.md says that a change to seven bits is noticed, but not that one may be imagined.
   - Seen: a notice of 9600 7O1 comes partway through the row. The rest comes out as `DDDDDDDDDDDDDD?` with no error, and most of the prompt as parity errors. The console hears 0xE9 for the `i`, also with no error.
   - It's narrow. It takes 64 characters of one parity, of which twelve differ. `Tasks 1/4` does it too, but ten other titles didn't, and nor did any of the real files.
8. **Steady hum of two tones takes a line's console out of reach.**
   - Input: a 9600 console greets. For three seconds, the input is high whenever sin(2π·50t) + 0.8·sin(2π·79t) > 0. After 50 idle bits, the answer is sent.
   - Right: the console hears the answer, by rules 7 and 10. This hum never stops, doesn't adjoin the console's words, and is slow, so it's within none of their limits. README.md's wider limit, for noise that makes a run of characters, does cover it, so the two documents disagree.
   - Seen: the line adopts 129 8N1 after 1.2 s, and the console hears one bad frame. It's rare: 1 of 695 pairs of tones did it in ten seconds, or 8 if the edges were rounded to 20 µs.
9. **A console that's far too fast for the timer can be adopted at a wrong speed, and is sent the waiting bytes.**
   - Input: the answer is queued on a new line. A console at 927,000 baud, which is 0.6% over 921,600, idles for 200 bits and prints 2,000 `-`.
   - Right: the line has no settings, and the answer waits. NOTES.md says that a console with under 7 ticks a bit "is never adopted".
   - Seen: the line adopts 73,142 8N1 and delivers bytes that were never sent. The answer goes out, and the console gets 20 bad frames.
   - It's rare. 4 of 185 clocks within 1% of 921,600 did it, and none with a row of 132. Prose did it once in about 3,000 tries, at 1,500,000 baud in 8O1.

### Known gaps, for the owner to decide
- **Bit errors turn a working seven-bit line into 8N1, and it stays so at a prompt.** With bug 5's text in 7E1 and `add_spikes(width: 104, spacing: 5000)`, 40 seeds of 500 did, such as 18, after which the console heard only the `i` of the answer. 7O1 is alike. NOTES.md mentions "a wrong 8N1 that noise… led to", but README.md's figures for noise don't suggest that it's this common.
- **A console that drifts just past a twelfth is read perfectly, but can't read the line.** A 9600 8E1 console slowed by 12% over 2,000 characters. All of the next 33,000 came out right, but `measured_baud` stayed at 8865 against its real 8448, and it heard only the CR of the answer. A drift of 11% is understood, and one of 15% is found again.
- **A wire that makes every low a fifth of a bit too long or too short is never adopted,** as a slow optocoupler might. It looks just like a silent console. A tenth of a bit does no harm. The documents give no limit.
