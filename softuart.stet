// Write the library here. Stet code can use whatever it marks `pub`, and other languages each
// `export fn`. If only other languages will call it, remove the line `pub module`.

pub module

import ./src/format

pub type Character = format.Character

pub type Levels = format.Levels

pub type Format = format.Format
