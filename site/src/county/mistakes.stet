// What went wrong on election night, and what the poll workers wrote down about it.
import ../rules/figures { Count, Figure }

pub type Slip = off_by(Int) | swapped_digits(place: Int) | left_blank

// A # in `note` stands for the true figure.
pub data Mistake { number: Int, figure: Figure, slip: Slip, note: Text }

fn mistake(number: Int, figure: Figure, slip: Slip, note: Str = "") -> Mistake {
  Mistake { number, figure, slip, note }
}

pub fn Slip.distort(self, count: Count) -> Count? {
  match self {
    :off_by(amount) => count + amount
    :swapped_digits(place) => count + (count / place % 10 - count / (place * 10) % 10) * 9 * place
    :left_blank => none
  }
}

const mix_ups: List<Mistake> = [
  mistake(102, :scanned, :off_by(14)),
  mistake(
    103,
    :scanned,
    :off_by(-14),
    note: "Our scanner was down for a while at noon. Some voters wouldn't wait.",
  ),
  mistake(148, :scanned, :off_by(-23)),
  mistake(
    151,
    :scanned,
    :off_by(23),
    note: "The sign over our scanner fell down in the evening rush.",
  ),
  mistake(210, :scanned, :off_by(7)),
  mistake(213, :scanned, :off_by(-7)),
  mistake(268, :scanned, :off_by(31), note: "One line served both scanners until we roped it off."),
  mistake(269, :scanned, :off_by(-31)),
  mistake(341, :scanned, :off_by(-12)),
  mistake(344, :scanned, :off_by(12)),
  mistake(174, :unused, :off_by(38), note: "Packed up in a hurry, at the same table as 175."),
  mistake(175, :unused, :off_by(-38)),
  mistake(
    300,
    :check_ins,
    :off_by(6),
    note: "Signed in a few of 301's voters while their clerk was at lunch.",
  ),
  mistake(301, :check_ins, :off_by(-6)),
]

const slips_of_the_pen: List<Mistake> = [
  mistake(108, :scanned, :swapped_digits(1), note: "Scanner tape reads #."),
  mistake(163, :check_ins, :swapped_digits(1), note: "Our last voter was number #."),
  mistake(198, :unused, :swapped_digits(1)),
  mistake(246, :scanned, :swapped_digits(1)),
  mistake(322, :check_ins, :swapped_digits(1)),
  mistake(379, :unused, :swapped_digits(1)),
]

const miscounted_packs: List<Mistake> = [
  mistake(113, :unused, :off_by(-50), note: "One sealed pack is in the supply bag, not the box."),
  mistake(
    234,
    :unused,
    :off_by(150),
    note: "Two of us counted the sealed packs. We may have overlapped.",
  ),
  mistake(288, :unused, :off_by(-50)),
]

const blanks: List<Mistake> = [
  mistake(105, :spoiled, :left_blank, note: "The spoiled ballot envelope has # in it."),
  mistake(
    157,
    :check_ins,
    :left_blank,
    note: "The tablet died. The paper roster has # signatures.",
  ),
  mistake(241, :scanned, :left_blank, note: "Out of printer tape. The scanner's screen showed #."),
  mistake(306, :unused, :left_blank, note: "Locked out at nine. The warehouse counted # unused."),
  mistake(
    373,
    :provisional,
    :left_blank,
    note: "Sent # provisional envelopes ahead with the deputy.",
  ),
]

// These look like nothing much, until the table is grouped by scanner or by ballot style.
const patterns: List<Mistake> = [
  mistake(220, :scanned, :off_by(5), note: "Five over, and so is everyone else on our scanner."),
  mistake(222, :scanned, :off_by(5)),
  mistake(
    224,
    :scanned,
    :off_by(5),
    note: "Scanner 21B never printed a zero tape. It opened with 5 test ballots on each precinct's count.",
  ),
  mistake(226, :scanned, :off_by(5)),
  mistake(
    121,
    :issued,
    :off_by(2),
    note: "The first pack of our ballot style came already opened.",
  ),
  mistake(186, :issued, :off_by(2)),
  mistake(
    253,
    :issued,
    :off_by(2),
    note: "Printer's slip: every style M precinct was issued 2 fewer than its carton says. They were kept as proofs.",
  ),
  mistake(314, :issued, :off_by(2)),
  mistake(366, :issued, :off_by(2)),
]

// The arithmetic suggests one thing, and the poll workers' log says another.
const false_leads: List<Mistake> = [
  mistake(
    328,
    :scanned,
    :off_by(4),
    note: "Fed 4 ballots twice after a jam. A hand count of the bin gives #.",
  ),
  mistake(
    329,
    :scanned,
    :off_by(-4),
    note: "Found 4 ballots in the emergency slot. With those scanned, we have #.",
  ),
  mistake(355, :issued, :off_by(50), note: "The delivery was a pack light. We signed for #."),
]

const one_offs: List<Mistake> = [
  mistake(
    133,
    :spoiled,
    :off_by(-1),
    note: "One more spoiled ballot turned up in a booth, which makes #.",
  ),
  mistake(
    205,
    :check_ins,
    :off_by(-8),
    note: "Curbside voters signed a separate sheet. With them it's #.",
  ),
  mistake(
    277,
    :scanned,
    :off_by(3),
    note: "The scanner jammed three times. A hand count of the bin gives #.",
  ),
  mistake(
    294,
    :unused,
    :off_by(11),
    note: "The warehouse recounted our unused ballots, and got #.",
  ),
  mistake(
    294,
    :check_ins,
    :off_by(11),
    note: "A page of the poll book was added twice. It should total #.",
  ),
]

pub const all: List<Mistake> =
  mix_ups + slips_of_the_pen + miscounted_packs + blanks + patterns + false_leads + one_offs
