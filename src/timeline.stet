// The timeline of the pegs that failed. Sheets and pegs are numbered from 1, from the left.
import ./fastening { Fastening }
import ./peg { Peg }
import ./sheet { Sheet }
import ./timing { FrameRate, frame_of_step, seconds_at }

data Release { sheet_number: Int, peg_number: Int, peg: Peg }

// The release is of a peg that exists, and has that peg's record.
spec fn is_true_to(release: Release, sheets: [Sheet]) -> Bool {
  sheets.get(release.sheet_number - 1) is some(sheet)
    and sheet.fastenings.get(release.peg_number - 1) is some(fastening)
    and identical(release.peg, fastening.peg)
}

spec fn lists(found: [Release], sheet_at: Int, peg_at: Int) -> Bool {
  any release in found {
    release.sheet_number == sheet_at + 1 and release.peg_number == peg_at + 1
  }
}

spec fn lists_open(found: [Release], sheet_at: Int, fastenings: [Fastening]) -> Bool {
  every peg_at, fastening in fastenings {
    fastening.peg.is_holding() or lists(found, sheet_at, peg_at)
  }
}

spec fn is_left_of(release: Release, sheet_number: Int, peg_number: Int) -> Bool {
  release.sheet_number < sheet_number
    or release.sheet_number == sheet_number and release.peg_number < peg_number
}

spec fn has_no_repeats(found: [Release]) -> Bool {
  every at, one in found {
    every earlier in 0..at {
      one.sheet_number != found[earlier].sheet_number or one.peg_number != found[earlier].peg_number
    }
  }
}

// Pegs that let go at the same step are listed from left to right.
fn releases(sheets: [Sheet]) -> List<Release> {
  claim every release in result { not release.peg.is_holding() and is_true_to(release, sheets) }
  claim every at in 1..result.size { result[at - 1].peg.steps_held <= result[at].peg.steps_held }

  // Every peg that failed is listed, and only once.
  claim every at, sheet in sheets { lists_open(result, at, sheet.fastenings) }
  claim has_no_repeats(result)

  var found = List<Release>()
  for sheet_at, sheet in sheets {
    for peg_at, fastening in sheet.fastenings {
      invariant has_no_repeats(found)
      invariant every release in found { is_left_of(release, sheet_at + 1, peg_at + 1) }

      if fastening.peg.is_holding() { continue }
      found.push(Release { sheet_number: sheet_at + 1, peg_number: peg_at + 1, peg: fastening.peg })
    }
  }

  // Stating this before the sort keeps the proof quick.
  prove every at, sheet in sheets { lists_open(found, at, sheet.fastenings) }
  found.sorted_by(release => release.peg.steps_held)
}

// Two decimal places, or more if it takes more to show three significant digits.
fn newtons(load: F64) -> Text {
  if load == 0.0 { return "0.00" }
  load.to_fixed((2.0 - load.log10().floor()).to_int_clamped(2, 100))
}

// One row for each peg that failed. Every cell is a number, so none needs quotes.
pub fn csv(sheets: [Sheet], rate: FrameRate) -> Text {
  var text = "seconds,step,frame,sheet,peg,strength_n,peak_load_n,pegs_left\n"
  var pegs_left = sheets.map(sheet => Int(sheet.fastenings.size))
  for release in releases(sheets) {
    (peg, step) = (release.peg, release.peg.steps_held)
    pegs_left[release.sheet_number - 1] -= 1
    text.add("{seconds_at(step).to_fixed(3)},{step},{frame_of_step(step, rate)},")
    text.add("{release.sheet_number},{release.peg_number},")
    text.add("{peg.strength},{newtons(peg.peak_load)},{pegs_left[release.sheet_number - 1]}\n")
  }

  text
}

fn cue_ending(peg: Peg) -> Text {
  if peg.cue is none { return "" }
  delay = peg.delay() else return ", missed its cue"
  ", {seconds_at(delay).to_fixed(3)} s after its cue"
}

// What became of every peg, with the loads that an animator needs in order to choose strengths.
pub fn summary(sheets: [Sheet], rate: FrameRate) -> Text {
  var text = ""
  for sheet_at, sheet in sheets {
    fate = if sheet.pegs_left() == 0 { "tore free" } else { "stayed on the line" }
    text.add("sheet {sheet_at + 1} {fate}\n")
    for peg_at, fastening in sheet.fastenings {
      peg = fastening.peg
      text.add(
        "  peg {peg_at + 1}: strength {peg.strength} N, peak load {newtons(peg.peak_load)} N, "
      )
      if peg.is_holding() {
        text.add("held{cue_ending(peg)}\n")
      } else {
        (seconds, frame) = (seconds_at(peg.steps_held), frame_of_step(peg.steps_held, rate))
        text.add("let go at {seconds.to_fixed(3)} s (frame {frame}){cue_ending(peg)}\n")
      }
    }
  }

  text
}
