// The night that's being played.
import ./rules/message { spell }
import ./rules/nights { Night }
import ./rules/signal { Signal }

pub var night: Night = 1
pub live truth = nights.rumor_for(@night)

// These go from west to east, since the order in which they heard would give the answer away.
pub live tents = @truth.tents.sorted_by(tent => Int(tent.name))
pub live signals = @tents.map(tent => Signal(spell(tent.message)))

// The campers have been at it for a while, so their lights are out of step.
pub var time: Size = 5000

task keep_time {
  loop {
    await sleep(60ms)
    @time += 1
  }
}
