# Notes

## Open questions
There are none.

## Rules that must always hold
A rule that's marked † has limits, which the owner has accepted. [README.md](README.md#limits) gives each with its size.

1. **Adoption.** A speed is adopted only after enough characters in a row have framed correctly at it, and nothing is sent before then. Settings are never set by hand or by a list. Errors never take them away, since a line without any can't send.
2. **Noise and hum.** † Neither is taken for a console, or moves the sending speed by enough for the console to misread it. Through a floating input of any length, a single spike or the line's own output, that speed stays within 2% of what it was. Four different characters are enough for a console, and that guess isn't to be sharpened. The cure is a list: hum that can only pass for a speed that isn't listed never takes a console out of reach.
3. **Damage and change.** † Noise that's voted out never changes a line's format. Nor do wrong bits, which are reported as errors. A console that really changes its speed or format is still found, once it has printed enough.
4. **Drift.** † A console whose clock is a few percent off, or drifts, is still read and written correctly, also while it repeats itself or echoes what it's sent.
5. **Receiving.** Every decoded byte is delivered once and in order, or is counted as lost to a full buffer. None is lost that the buffer has room for. On a line with settings, each low of a whole frame or longer is one break, which is delivered or counted in the same way.
6. **Sending.** † The bytes that `send` takes go out once each and in order, unless they're discarded, and each bit is held for its time. A character that has begun finishes at the speed and in the format that it began with.
7. **Sending a break.** † A break is one unbroken low, too long for its console to take for a character. It never loses, repeats or reorders the bytes that are waiting. A line with no settings rejects a break, and drops one that's waiting if it has none when its turn comes.
8. **Lists.** Whatever a line hears and whatever is called, its settings are ones that its list allows: a listed format, adopted at a measured speed within 6% of a listed one.
9. **Independence.** What happens on one line, including its breaks and its list, never changes what another receives or sends.

## Other rules
These use README.md's words. A character is also *telling* if it has two or more low pulses, and some pulse of a single bit. Most text is.

**Finding a console**
- Only telling characters count toward adoption. At least four have to differ, so a line of dots or of `U`s is never enough.
- A format isn't guessed. The different characters that 7E1 and 7O1 need are also enough for a refusal. Text that has had only one parity and no top bit waits for more. 8N1 with a top bit waits for four characters of each parity. If fourteen different ones of a single parity come first, the format is seven bits, and what came before them is dropped.
- The characters that led to an adoption are delivered after its notice. If they're more than both the receive buffer and 64, it's the earliest that are counted as lost.
- After noise, or a change of speed with no quiet of thirty bits before it, up to three valid, well-timed characters are dropped if a pause follows them, until the line has once been idle for fifty bits.
- A console whose bit is more than a few percent outside 7 to 2^20 ticks isn't adopted.
- With no list of speeds, a speed within 6% of a standard one is given that name, and any other is named as it was measured. Sending always uses the measured speed, and one stop bit.

**Following its clock**
- The measured speed is eight counted characters behind the console, and moves only while the count is at sixteen. A speed that's more than 4% away is also taken as soon as a search finds it.
- An error restarts that count. A badly timed character takes one off, and so does the line's own output, or a jump of over 4% from the sending speed to one that the list doesn't allow.
- Three kinds of character don't count: one of a single low pulse, one that could be a square wave and repeats any of the last four that counted, and one that comes after three bits' worth of pulses were voted out since the one before.
- A character is the line's own if each of its falls comes the same number of ticks after a fall of the output. It's delivered like a console's.
- A line is out of step if five valid frames in a row have a fall in the same place, and measure another speed while their low pulses and the time between them don't. Those two measures are then followed instead, and a search's speed that's within a sixth isn't believed.

**When it changes**
- A line goes on sending at the old speed until it has adopted the new. `forget` stops that at once. Pauses between a slower console's characters make no difference to finding it.
- A speed that's over two and a half times as fast isn't adopted while the line is reading its console well, which is two telling characters in the last forty pulses and no error since.
- A change of format that causes errors is adopted after two runs of enough characters, with no floating input between them. Four characters of the second have to be invalid in the old format. The line must also have reported four errors that the new format would explain, since the last character that it wouldn't. A character of one low pulse counts neither way.
- From seven bits to 8N1, those errors have to outnumber by twelve the valid characters whose parity bit is 1, which plain ASCII in 8N1 never sends.
- The 64 characters that show a change to seven bits with no errors have to be telling and well timed. A change of format alone repeats no characters.

**Receiving**
- A full buffer keeps the oldest characters. Damaged characters and breaks take room in it, and are counted if they're lost. Notices take none, and only the latest unread one is kept.
- A break is timed from its fall, wherever that is. It comes after any character that it cut short, and within two frames of the fall, even if the line stays low. A low of a frame less one bit gives none, and the dividing line is halfway between.
- A high of a third of a bit or more ends a low. A frame that such a high splits, though every bit of it reads as low, is a framing error with data 0.

**Lists**
- A list has one or more formats, and any speed or 1 to 16 different ones, at which a bit lasts from 7 to 2^20 ticks. Any other is rejected, and changes nothing. Nearness to a listed speed goes by whole baud, as `measured_baud` rounds it, and the lower wins a tie.
- A list limits each adoption and each later change of speed or format, but not drift. A console that has drifted more than 6% from every listed speed is refused if it then changes format, even to a listed one.
- A line that refuses settings keeps any that it has, and goes on looking. The refused run isn't delivered at those settings or counted as lost. Nor is what that console says up to its next pause of ten bits, unless that's enough by itself for settings that the list allows.
- The last refusal isn't an event. It has the name that its measured speed would have with no list. A change to seven bits that causes no errors isn't measured again, so its refusal can read as `9600 7E1` though both are listed. It's cleared when the line adopts settings, forgets them or is given a list. Hearing its own console again isn't an adoption.
- A new list is judged against the line's format and the speed that was measured at adoption. If it renames the settings, its notice takes the place of any that's unread. On a line with no settings, the characters that it's holding count under the new list, and it adopts within a bit's time if they're enough.

**Sending a break**
- A break takes no room in the send buffer and isn't counted as unsent, and its line goes on receiving.
- If the line adopts longer frames during a break, the low or the high that's on the pin is stretched to suit them. Neither `forget` nor `discard_unsent` cuts short a break that has begun, though a stretch is lost if the line forgets the longer frames before that level was first due to end.
