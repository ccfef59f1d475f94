// Figures that the rules' tests share.
import ./figures { Figures }

// 612 + 8 + 5 + 375 = 1000, and 612 + 5 = 617.
pub const sound = Figures {
  issued: 1000,
  scanned: 612,
  spoiled: 8,
  provisional: 5,
  unused: 375,
  check_ins: 617,
}

pub const seven_over = Figures { ..sound, scanned: 619 }
pub const seven_short = Figures { ..sound, scanned: 605 }
