// Reads the suggestions in a report, and follows them as the toy's maker would.
import ../model { Figure, Toy }

// A "Set" or a "Keep" line. `now` is the rotation that it says the cam has.
pub data Instruction { cam: Text, rotation: Int, now: Int }

// A suggestion, as it's printed.
pub data Offer { effort: F64, instructions: List<Instruction> = [] }

pub fn offers_in(report: Str) -> List<Offer> {
  var offers = List<Offer>()
  for line in report.lines() {
    instruction = match line.words().list() {
      ["Suggestion", _, "brings", "that", "down", "to", effort, "N:"] => {
        offers.push(Offer { effort: effort.to_float() else panic("bad effort") })
        continue
      }
      ["Set", cam, "to", "`rotation", rotation, "(it's", "now", now] => Instruction {
        cam,
        rotation: degrees(rotation, "`"),
        now: degrees(now, ")."),
      }
      ["Keep", cam, "at", "`rotation", rotation, ..] => Instruction {
        cam,
        rotation: degrees(rotation, "`,"),
        now: degrees(rotation, "`,"),
      }
      else => continue
    }

    offers[offers.size - 1].instructions.push(instruction)
  }

  offers
}

fn degrees(word: Str, ending: Str) -> Int {
  word.strip_suffix(ending)?.to_int() else panic("bad rotation")
}

// The effort that the suggestions start from.
pub fn hardest_in(report: Str) -> F64 {
  report.cut_text("the hardest effort is ").1?.cut_text(" N,").0.to_float()
    else panic("the report has no hardest effort")
}

// The design file, once every instruction has been obeyed.
pub fn Offer.followed(self, design: Str) -> Text {
  var text = copy design
  for each in @instructions { text = rotated(text, each.cam, each.rotation) }
  text
}

// The design file, with a new `rotation` line for one cam in place of any that it had.
pub fn rotated(design: Str, cam: Str, rotation: Int) -> Text {
  var text = "", is_its_section = false
  for line in design.lines() {
    match line.words().list() {
      ["cam", name] => {
        is_its_section = name == cam
        text.add(if is_its_section { "{line}\nrotation {rotation}\n" } else { "{line}\n" })
      }
      ["rotation", _] if is_its_section => {}
      else => text.add("{line}\n")
    }
  }

  text
}

expect rotated("cam a\n  rotation 5\ncam b\n  rotation 7\n", "a", 9)
  == "cam a\nrotation 9\ncam b\n  rotation 7\n"

// Follows a suggestion through the model. It has to keep the timing of each of the `groups`, and
// give the effort that it promised.
pub fn expect_model_agrees(offer: Offer, toy: Toy, groups: [List<Int>], speed: Int) {
  var moved = copy toy
  for instruction in offer.instructions {
    index = instruction.cam.trim_prefix("c").to_int() else panic("bad name")
    expect instruction.now == toy.figures[index].rotation
    moved.figures[index].rotation = instruction.rotation
  }

  expect groups.all(members => is_only_sooner(toy, moved, members))
  felt = model.felt(moved.figures.map(figure => moved.motion(figure, speed)))
  expect (felt.max() else 0.0).is_near(offer.effort, 0.006)
}

// Whether one head start of the crank makes all these cams pass under their rods as they did.
fn is_only_sooner(before: Toy, after: Toy, members: [Int]) -> Bool {
  (was, now) = (before.figures[members[0]], after.figures[members[0]])

  // Any such head start turns the first cam to its new rotation, after some number of laps.
  laps = (F64(before.cycle()) * was.gearing()).round().to_int() else panic("too many laps")
  starts = List.filled_by(laps, lap => F64(now.rotation - was.rotation + 360 * lap) / was.gearing())
  moments = List.filled_by(50, i => F64(i * before.cycle()) * 7.2 + 0.123)
  starts.any(start => members.all(cam => moments.all(at => {
    after.figures[cam].radius_at(at).is_near(before.figures[cam].radius_at(at + start), 1e-6)
  })))
}

test "that check notices a cam that's rotated the wrong way, or by the wrong amount" {
  lift = model.corners("0:20 50:28 80:28 160:20")
  toy = Toy {
    figures: [Figure { corners: lift }, Figure { corners: lift, teeth: [(30, 15)] }],
    friction: 0.2,
  }

  var moved = copy toy
  (moved.figures[0].rotation, moved.figures[1].rotation) = (40, each(80, 280, 40, 81))
  expect is_only_sooner(toy, moved, [0, 1]) == (moved.figures[1].rotation == 80)
}
