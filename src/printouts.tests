// Makes every part of the printout for odd walks files, without running main.
import ./district
import ./passes
import ./rounds
import ./trial

const sabia: [u8] = embed "../examples/sabia.walks"

type Damage = cut_off | drop_byte | write(u8)

test "a damaged walks file is refused or compiled, and never crashes" (
  damages: List<(u16, Damage)>,
) {
  var bytes = copy sabia
  for (position, damage) in damages {
    if bytes.is_empty() { break }
    at = Int(position) % bytes.size
    match damage {
      :cut_off => bytes.truncate(at)
      :drop_byte => _ = bytes.remove(at)
      :write(byte) => bytes[at] = byte
    }
  }

  source = bytes.utf8_lossy()
  compiled = district.compile(source) catch mistake {
    expect 1 <= mistake.line <= source.count("\n") + 1
    return
  }

  plan = compiled.plan_for(3)
  _ = rounds.printout(compiled)
  _ = passes.printout(compiled, plan)
  _ = passes.printout(compiled, plan, is_short: true)
  _ = trial.printout(compiled, plan, trial.sample_bag(compiled))
}

type Crowd = Int where 20 <= it <= 60
type Sharing = no_number | note | second_number | nickname

// The size of the whole printout, when this many doors share an address.
fn printed_size(doors: Int, sharing: Sharing) -> Size {
  var lanes = "", round = "carrier M\n"
  for door in 100..100 + doors {
    if door == 100 or sharing is :nickname {
      lanes += "lane Beco {door} = Morro\n"
      round += " up Beco {door}\n"
    }

    lanes += match sharing {
      :no_number | :nickname => " left s/n\n"
      :note => " left 1 (casa {door})\n"
      :second_number => " left {door} = 1\n"
    }
  }

  compiled = district.compile(lanes + round)
  plan = compiled.plan_for(200)
  rounds.printout(compiled).size
    + passes.printout(compiled, plan).size
    + trial.printout(compiled, plan, trial.sample_bag(compiled)).size
}

test "twice the doors take about twice the paper, however they share addresses" (
  doors: Crowd,
  sharing: Sharing,
) {
  expect printed_size(2 * doors, sharing) * 2 <= printed_size(doors, sharing) * 5
}
