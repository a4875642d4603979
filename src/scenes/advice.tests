// Reads the suggestions in a report, and follows them as the toy's maker would.

// A "Set" or a "Keep" line. `now` is the rotation that it says the cam has.
pub data Instruction { cam: Text, rotation: Int, now: Int }

// A suggestion, as it's printed.
pub data Offer { effort: F64, instructions: List<Instruction> = [] }

pub fn offers_in(report: Str) -> List<Offer> {
  var offers = List<Offer>()
  for line in report.lines() {
    instruction = match line.words().list() {
      ["Suggestion", _, "brings", "that", "down", "to", effort, "N:"] => {
        offers.push(Offer { effort: effort.to_float() else panic("bad effort") })
        continue
      }
      ["Set", cam, "to", "`rotation", rotation, "(it's", "now", now] => Instruction {
        cam,
        rotation: degrees(rotation, "`"),
        now: degrees(now, ")."),
      }
      ["Keep", cam, "at", "`rotation", rotation, ..] => Instruction {
        cam,
        rotation: degrees(rotation, "`,"),
        now: degrees(rotation, "`,"),
      }
      else => continue
    }

    offers[offers.size - 1].instructions.push(instruction)
  }

  offers
}

fn degrees(word: Str, ending: Str) -> Int {
  word.strip_suffix(ending)?.to_int() else panic("bad rotation")
}

// The effort that the suggestions start from.
pub fn hardest_in(report: Str) -> F64 {
  report.cut_text("the hardest effort is ").1?.cut_text(" N,").0.to_float()
    else panic("the report has no hardest effort")
}

// The design file, once every instruction has been obeyed.
pub fn Offer.followed(self, design: Str) -> Text {
  var text = copy design
  for each in @instructions { text = rotated(text, each.cam, each.rotation) }
  text
}

// The design file, with a new `rotation` line for one cam in place of any that it had.
pub fn rotated(design: Str, cam: Str, rotation: Int) -> Text {
  var text = "", is_its_section = false
  for line in design.lines() {
    match line.words().list() {
      ["cam", name] => {
        is_its_section = name == cam
        text.add(if is_its_section { "{line}\nrotation {rotation}\n" } else { "{line}\n" })
      }
      ["rotation", _] if is_its_section => {}
      else => text.add("{line}\n")
    }
  }

  text
}

expect rotated("cam a\n  rotation 5\ncam b\n  rotation 7\n", "a", 9)
  == "cam a\nrotation 9\ncam b\n  rotation 7\n"
