# Notes

## Open questions
1. **Are the limits in rules 16, 18 and 19 acceptable?** They were asked for with none. But a few signals could as well be noise as a console that has really changed, and such a console has to be found. For now those are taken for the console. README.md says how rare they are.

## Rules that must always hold
1. A speed is adopted only after enough characters in a row have framed correctly at it. Noise or hum isn't taken for a console, with one limit: four different characters are enough, so hum that stops and starts may pass for one, and so, rarely, may hum of two tones or a console that's far too fast for the timer. That guess isn't to be sharpened, and README.md gives the limit's size.
2. Nothing is sent on a line before its speed is adopted, and settings are never set by hand, or by a list.
3. A character that has begun to go out finishes at the speed and in the format that it began with.
4. Every decoded byte is delivered once and in order, or is counted as lost to a full buffer. None is lost that the buffer has room for.
5. A console whose clock is a few percent off, or drifts, is still read and written correctly, also while it repeats itself. The limits are some repeated characters, and drift of just over a twelfth. README.md says which.
6. What happens on one line, including its breaks and the list that it's given, never changes what another receives or sends.
7. A floating input never changes the speed at which a line sends by enough for its console to misread it. However long it floats, what's sent during and after it is understood, and the measured speed stays within 2% of what it was. The limits are rule 19's and rule 1's: hum that stops and starts, or has two tones, may pass for a console, and the line then sends at its speed.
8. Errors never take a line's settings away, since a line without any can't send.
9. The bytes that `send` takes go out once each and in order, unless they're discarded, and each bit is held for its time. The limit is that 7E1 and 7O1 leave out each byte's top bit.
10. Steady hum never changes the speed at which a line sends by enough for its console to misread it. It has three limits, whose sizes README.md gives: hum that runs straight on from a console's words or into them, hum with a cycle of under six ticks, and hum of two tones.
11. On a line with settings, each low of a whole frame or longer is reported as one break, or counted as lost.
12. Whatever a line hears and whatever is called, its settings are always ones that its list allows: a listed format, adopted at a measured speed within 6% of a listed one.
13. Hum that can only pass for a speed that isn't listed never takes a line's console out of reach. Hum at a listed speed may still pass for a console, and README.md says how near that is.
14. A break that's sent is one unbroken low, too long for its console to take for a character. The limit is a console that has slowed down, if the line hasn't adopted that speed or has forgotten it again.
15. A break never loses, repeats or reorders the bytes that are waiting.
16. Noise that's voted out never changes a line's format. The limit is rule 1's: dense spikes may pass for a much faster console, and README.md says when.
17. Wrong bits are reported as errors, and leave a line's format alone. A console that really changes its speed or format is still found once it has printed enough, which for a change to seven bits can be 64 characters. Damage can't always be told from a change, and README.md gives the rule and its limit.
18. A single spike never moves the sending speed by more than 2%. The limit is a misread row that looks just like a console at another speed, and README.md gives its size.
19. A line's own output on its input never moves the sending speed by more than 2%, however long that lasts. A console that echoes by its own clock is still read and followed. The limit is output that comes back more than 60 ticks late, or unevenly late in most of its characters.
20. A line with no settings rejects a break, and drops one that's waiting if it has no settings when its turn comes.

## Other rules
- "Enough" characters is 8 by default, and an option.
- A line stays silent until its console prints something. The driver can't press Enter for you. A seven-bit console that only ever prints `login: ` has too few different characters, and is never adopted unless its line lists only 7E1, 7O1 or both.
- A byte that's queued before adoption is kept, and goes out once the line has settings.
- A line whose console changes speed goes on sending at the old one until it has adopted the new. `forget` stops that at once.
- The measured speed is eight counted characters behind the console. After a line error, it stays as it is until sixteen well-formed characters have come. A badly timed character takes one off that count, as does the line's own output, and a character of one low pulse doesn't count. Nor does one that could be a square wave, if it repeats any of the last four that counted, or one that comes after three bits' worth of pulses were voted out since the one before. A speed that's more than 4% away is also taken as soon as a search finds it.
- A line is taken to be out of step if five valid frames in a row have a fall in the same place, and measure another speed while their low pulses and the time between them don't. Those two measures are then followed instead, and a search's speed that's within a sixth isn't believed.
- Only telling characters count toward adoption: those with two or more low pulses, and some pulse of a single bit. Most text is. At least four of them have to differ, so a line of dots or of `U`s is never enough.
- A format isn't guessed. 7E1 and 7O1 need twelve different characters, since they're also valid 8N1, or four if no format of eight bits is listed. Four are then enough for a refusal too. Either way, text that has had only one parity and no top bit so far waits for more. 8N1 with a top bit waits for four characters of each parity. If fourteen different ones of a single parity come first, the format is seven bits, and what came before them is dropped.
- The characters that led to an adoption are delivered after its notice. If the run is longer than both the receive buffer and 64 characters, it's the earliest that are counted as lost. Whatever came before the run was never decoded, and isn't counted, even on a clean wire.
- A stream that's joined without a pause of ten bits is skipped until a start bit is certain, which usually takes a few words. If the line was idle or floating until then, its first fall is trusted as a start bit, even if a cable was plugged in during a character.
- When a console changes speed, its first characters come out as errors or wrong bytes, and then again correctly after the notice. Pauses between a slower console's characters make no difference. If the speeds are within about 15%, some come out correctly both times. The last two or three characters at the old speed may then be repeated too. A change of format alone repeats nothing.
- A change of format that causes errors is adopted after two runs of enough characters, with no floating input between them. Four characters of the second have to be invalid in the old format. The line itself must also have reported four errors that the new format would explain, since the last character that it wouldn't. From seven bits to 8N1 it takes twelve, by README.md's rule. A character of one low pulse counts neither way.
- A speed that's over two and a half times as fast isn't adopted while the line is reading its console well, which is two telling characters in the last forty pulses and no error since.
- A change to seven data bits may cause no errors, and is then noticed after 64 telling characters that are well timed. Until then, top bits are wrong. A wrong 8N1 that noise or a misread stream led to is corrected in the same way. The limit is that 8N1 whose bytes happen to have one parity for that long is changed too.
- A full receive buffer keeps the oldest characters. Damaged characters and breaks take room in it, and are counted if they're lost. Notices take none, and only the latest unread one is kept.
- A break that's received is a low that lasts a whole frame of the line's format, counted from its fall, wherever that is. It comes after any character that it cut short, and within two frames of the fall, even if the line stays low. A low of a frame less one bit gives none, and the dividing line is halfway between.
- A high of a third of a bit or more ends a low, and a shorter one is voted out as noise. A frame that such a high splits, though every bit of it reads as low, is a framing error with data 0.
- A speed is named for the nearest listed one within 6%, and the lower on a tie. That goes by the speed in whole baud, as `measured_baud` rounds it. If any speed is allowed, one within 6% of a standard one is given that name. Sending uses the measured speed, and one stop bit.
- A tick needn't fit in the timer's period.
- A bit may last from 7 to 2^20 ticks. A console that's more than a few percent outside that range isn't adopted. The limit is that one that's far too fast may, rarely, be adopted at a wrong speed.
- After noise, or a change of speed with no quiet of thirty bits before it, up to three well-formed characters are dropped if a pause follows them, until the line has once been idle for fifty bits. Four or more, or one that comes after such a quiet, can't be told from a console's, and may come out as stray bytes ahead of its first words. If one is in another format, the first word may be missed.
- A search's work is rationed, and a floating pin uses the ration up. So a fast console that speaks soon after the noise may have its first few characters missed, which at 115,200 baud happens 1 to 6% of the time.
- Every line starts with a list of all formats and any speed, and `forget` keeps its list. A list has one or more formats, and any speed or 1 to 16 different ones, at which a bit lasts from 7 to 2^20 ticks. Any other is rejected, and changes nothing.
- A list limits what's adopted, including each later change of speed or format, and not the drift that's followed afterward. A jump isn't drift: a character that's more than 4% from the speed that's sent at, and not within 6% of a listed one, counts as badly timed.
- A console that has drifted more than 6% from every listed speed is refused if it then changes format, even to a listed one. The refusal is named for the speed that's measured then. But if the change is to seven bits and causes no errors, it has the name that the line's speed has with no list, so it can read as `9600 7E1` though both are listed.
- A line that would have adopted settings but for its list refuses them. It keeps any that it has, and goes on looking. The refused run isn't delivered at those settings or counted as lost.
- The last refusal is named as it would be with no list. It isn't an event, and is cleared when the line adopts settings, forgets them or is given a list. Hearing its own console again isn't an adoption.
- A line that's given a list keeps its settings if the list allows their format and the speed that was measured at adoption, with a notice if their name changes, which takes the place of any that's unread. Otherwise it forgets them. On a line with no settings, the characters that it's holding count under the new list, and it adopts within a bit's time if they're enough.
- What a refused console goes on to say, up to its next pause of ten bits, is dropped too, unless it's enough by itself for settings that the list allows.
- A line can be asked for a break of 1 to 10,000 whole milliseconds. Any other length is rejected and changes nothing, and so is a second break before the first is over.
- A break begins in the next tick, ahead of any bytes that are waiting. If a character is going out, rule 3 comes first, and the break begins as its stop bit ends.
- The pin is low for the break's length, to within one tick, or for two frames at the speed and format that the line sends in, if that's longer. It's then high for one frame, and then the break is over.
- If a line adopts longer frames during a break, the low or the high that's on the pin is stretched to suit them. Nothing shortens a break that has begun, including `forget` and `discard_unsent`. The limit is that a stretch is lost if the line forgets those longer frames before the level was first due to end.
- A break takes no room in the send buffer, and isn't counted as unsent. The line goes on receiving during it.
