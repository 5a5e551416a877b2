// Sixteen serial ports in software.

pub module

import ./src/format

pub type Format = format.Format
pub type Levels = format.Levels
pub type Character = format.Character
