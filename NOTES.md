# Notes

## Open questions
- **How many characters are "enough"?** The spec gives no number. It's 8 by default, and an option.
- **What about a console that never speaks first?** The spec forbids sending before a speed is adopted, so the driver can't press Enter for you, and there's no call that sets a speed by hand. Such a line stays silent until its console prints something.
- **Is a byte that's queued before adoption refused or kept?** It's kept, and goes out once the line has settings.

## Rules that must always hold
1. A speed is adopted only after enough characters in a row have framed correctly at it. Noise or hum isn't taken for a console.
2. Nothing is sent on a line before its speed is adopted.
3. A character that has begun to go out finishes at the speed and in the format that it began with.
4. Every decoded byte is delivered once and in order, or is counted as lost to a full buffer.
5. A console whose clock is a few percent off, or drifts, is still read and written correctly.
6. What happens on one line never changes what another receives or sends.
