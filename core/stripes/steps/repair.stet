// Lemmas for the claims in repair.stet. A reader can skip them.

part of repair

proof fn cancel(parity: u8, others: u8, skipped: u8) {
  claim (parity ^ (others ^ skipped) ^ skipped) == (parity ^ others)
  claim (parity ^ (others ^ skipped) ^ parity) == (skipped ^ others)
}
