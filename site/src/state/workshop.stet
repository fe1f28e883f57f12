// The fjord that the player is working on.
import ../rules/tunes { Tune }

pub var fjord = Tune.morning_crossing.fjord()
