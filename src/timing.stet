// What a line sends with. It's all that the sending half knows of the receiving half.

import ./clock { Period }
import ./format { Format }

pub data Timing { period: Period, format: Format }
