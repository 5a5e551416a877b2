# Reviews

## 2027-01-09, at 05db206
I drove the public calls from a caller of my own, with about 150,000 waveforms that were built from known text. They covered first adoption from prose and banners, changes of speed and format, gaps between characters, binary data, repeated characters, random lists, and breaks among queued bytes on four timers. Nothing panicked, no break lost or reordered a byte, and no list let a wrong setting through. I didn't repeat README.md's figures for noise, hum or speed.

Below, the timer runs at 1 MHz with the default options, and consoles are 8N1, unless it says otherwise. To "greet" is to put out 20 idle bits, `User Access Verification`, CR, LF, `Username: ` and 50 idle bits. The "answer" is `admin` and CR. Bugs 1 to 3 were also seen with the project's own `Device`.

### Bugs
1. **A console that slows down, and pauses between characters, loses its first words and may not be found.**
   - Input: a 38,400 console greets. It changes to 9600, idles for 20 bits, and prints `Username: ` with 10 idle bits after each character (`say(text, gap: 10)`). The answer is then sent.
   - Right: the line adopts 9600 8N1, gives `Username: ` after the notice, and is understood. A line with no settings does so from the same signal, and so does this one with gaps of 6 bits or less. NOTES.md says that after a change of speed the first characters come out "again correctly after the notice".
   - Seen: the line stays at 38,400, and the console hears none of the answer. Gaps of 8, 20 and 100 bits do the same, as do `Password: ` and a change from 57,600 to 19,200. Longer text is found, but its start is missing and isn't counted as lost. From 57,600 to 19,200 with gaps of 20 bits, the greeting comes out after the notice as `r Access Verification…`.
2. **A steady console that repeats one character can be left unable to read the line.**
   - Input: the timer runs at 921,600 Hz, and the console is `Device(8.1, :seven_odd)`, which is 113,778 baud, or 1.2% under 115,200. It greets with 28 idle bits first instead of 20, prints 200 `q`s (a VT100's ruled line), and idles for 50 bits. The answer is then sent.
   - Right: the console hears the answer. Its clock never moved, the wire is clean, and rule 5 holds "also while it repeats itself".
   - Seen: `measured_baud` goes from 112,934 to 108,648, which is 4.5% slow. The console hears `admi`, a bad frame and CR. `a` in 7E1 does the same. At 1 MHz, `Device(94.0 / 11.0, :eight_odd)` with 27 idle bits first and 200 bytes of 0xE1 hears only `mi`.
   - It's narrow. In every case that failed, characters came a whole number of ticks apart, and only one or two starting phases in ten did it.
3. **A line that hears its own output walks away from its console's speed.**
   - Input: a 115,200 console greets. The cable then comes loose, and the input picks up the output, one tick late, as with crosstalk or a loopback plug. The program sends `show version` and CR 992 times, each as soon as `unsent` is 0, which takes about a second. The console is then plugged in again, and the answer is sent.
   - Right: the speed stays within 2% and the console hears the answer, by rule 7, whose only limit is hum. README.md's wider limit, for noise that makes a run of well-formed characters, might be read to cover this. But nothing here was at another speed until the line itself moved.
   - Seen: `measured_baud` is over 2% off after 41 commands, and is 120,576 after 992. The console hears `a`, three wrong bytes and two bad frames. It depends on the text: 3 of 24 tries got this far, and 9 went over 2%.
4. **`forget` can shorten a break that has begun.**
   - Input: a 115,200 console greets, changes to 1200 and greets again. A break of 1 ms is asked for 500 ticks before the line adopts 1200. `forget` is called a tick after the notice.
   - Right: the pin is low for two frames at 1200 baud, about 16,667 ticks, as it is without that call. NOTES.md says that the low is stretched, and that "nothing shortens a break that has begun, including `forget`".
   - Seen: it's low for 1,000 ticks, and the console takes it for the byte 0xFF.

### Known gaps, for the owner to decide
The documents allow each of these. I saw them all, and each could hurt a user.
- **A short break can reach a console as a character.** A line at 115,200 whose console has changed to 1200 and printed only `> ` sends a break of 1 ms, and the console reads 0xFF. That also happens when a list has refused 1200, though `refused` then names that speed. Rule 14 states no such limit.
- **A break that's dropped looks like one that was sent.** Send a byte, ask for a break while it's going out, and call `forget`. `send_break` succeeds, `has_break` turns false, and the pin never gives the break. This belongs with the open question in NOTES.md.
- **A clean console's first characters can vanish uncounted.** At 9600 with two stop bits, 60 `0`s, CR, LF and the greeting come out from the LF on, and `lost` is 0. Rows of spaces, `x`, `<` or `~` can do the same. NOTES.md says that what came before the run isn't counted, but not that this happens on a clean wire.
- **A change from 8N1 to 7E1 gives wrong bytes with no error.** A whole greeting came out with wrong top bits, and the console heard only the `i` of the answer. A console that's waiting at its prompt never prints the 64 characters that would put it right.
- **A seven-bit line drops each sent byte's top bit.** `é` in UTF-8 arrives as `C)`. Only the comment on `send` said so.
