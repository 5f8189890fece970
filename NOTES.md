# Notes

## Open questions
- **Is one exception to rule 6 acceptable, on drives that the previous version left?** If that version lost power in a rebuild's last save, the labels may vouch for both the finished spare and the old drive. An array of three could then record on the spare and one other drive, and later open on the remaining two, if both that recorded are absent. Those labels don't show this, so ruling it out would mean refusing the last resort to every array that the previous version left degraded. I've allowed it. This version never leaves such labels, and any write, `take_back` or finished rebuild that both other drives see ends the risk.

## Rules that must always hold
1. Audio that I flushed reads back exactly after one drive fails, at whatever moment, and I can go on recording.
2. Audio that I flushed reads back exactly after a power cut at any write, even one during recovery.
3. I'm never given wrong audio. A block that a power cut and a missing drive left unknowable gives an error until I write it again, even after a rebuild or a restart. No block outside the marked regions is lost, unless a damaged table leaves it in doubt (rule 27).
4. Once recovery or a rebuild finishes, parity matches data in every stripe.
5. An interrupted rebuild resumes where it left off, and loses nothing that I recorded while it ran.
6. A drive that missed writes is never trusted again until it has been rebuilt. That goes for `take_back` too, and for `open`, even as a last resort.
7. A full-stripe write reads nothing, and recovery revisits only the marked regions.
8. The latest `open` wins. Once it has begun to write, every earlier `DiskArray` of that array fails with `:opened_elsewhere`, and writes nothing. What that hadn't flushed is treated as after a power cut.
9. An `open`, `create`, `start_rebuild`, `attach_journal` or `take_back` that's refused before it writes leaves every running array working, and still able to notice each fault that has struck it.
10. When `flush` succeeds, my audio is on the drives.
11. A rack may hold several arrays, all open at once, and each keeps every promise. Whatever else opens, creates or uses an array, I get my own latest audio or an error.
12. A drive that's taken with `overwrite` counts as failed for the array that had it, which writes to it no more.
13. Asking for an array by its id never gives me another, and writes to no other's drives.
14. A spare counts as missing for the stripes that its rebuild hasn't reached. So without a journal, a power cut can cost blocks there, and only in marked regions.
15. A sound stripe is one with no unknowable block. Parity matches in the others too (rule 4), so a later drive failure costs nothing more.
16. A block is never torn: a drive writes its 4,096 bytes whole or not at all. It may keep any of its unflushed blocks and lose the others.
17. Ending without a flush counts as a power cut. So with a drive missing and no journal, it can cost flushed blocks in the marked regions.
18. With a working journal, my flushed audio reads back exactly after a power cut and one drive failure together, and no block becomes unknowable. That holds whenever the drive failed, for a partly rebuilt spare, however often recovery is cut short, and for all that counts as a power cut. A full journal never refuses a write.
19. A journal never gives me wrong or outdated audio, whatever its drive held before, and whenever it fails or comes back. What a dropped journal holds is never used again.
20. Losing the journal never stops a take, or costs more than having had none.
21. With the default options, a take of full stripes writes at most 2.1 times as many blocks with a journal as without.
22. A refused `take_back` writes nothing to that drive, and leaves my array working.
23. A power cut during `take_back` costs me no audio. The array opens either healthy, or degraded with the drive still there to be taken back.
24. `open` only takes a drive back by itself as a last resort: when a degraded array has one more drive missing, and the drive that it dropped is there and is one that `take_back` would accept. It then always does, and a power cut during that `open` costs me no audio.
25. One flipped bit on the journal never gives me wrong audio. A damaged record never reaches the other drives, unless a version without checksums left it.
26. Damage to one drive's table of lost blocks never gives me wrong audio, so a block that really was lost stays so. A block outside the array is never listed, whatever the tables hold.
27. With three or more drives in use and nothing unflushed, damage to one drive's table changes no answer, and `open` puts that table right. Otherwise a block in doubt may count as unknowable.
28. Once a call on a value has failed with `:no_power`, `:too_many_failures` or `:opened_elsewhere`, its status is `:stopped` for good, and it isn't until then.
29. A drive needs a rebuild once anything was written while it was out, or was unflushed when it was dropped. That's so even with a journal, and even if the write went only to other drives.

## Other rules
- An `open` has begun to write once it sends its first write, even if that fails. `:opened_elsewhere` then comes before any other problem, even one that had already stopped the earlier value.
- After a power cut, a block that was written but not flushed holds any one of the versions that it has had since its last flush.
- A drive that fails one request, or is absent at `open`, is dropped. If a dropped drive comes back, it can be rebuilt as a spare, or taken back if it has missed nothing. If it was the spare, it can't be taken back, and the rebuild starts again.
- A dropped drive can still be taken back after a rebuild onto another drive has failed, but not once one has finished.
- A drive that was dropped by a version without `take_back` can't be taken back, since its labels don't say whether it missed writes.
- If another drive fails while `take_back` is saving the labels, the call succeeds, and the array is degraded without that one.
- `take_back` begins with an ordinary flush, even if it's then refused. Rules 22 and 23 are about what follows: that flush writes to the drives in use, and until it ends, earlier writes are at risk as in rule 17.
- A second missing drive stops the array, reads included, even during a rebuild. The array opens again if that drive comes back, as if after a power cut, whichever of the two failures it met first. It also opens if just the first comes back, and has missed nothing (rule 24).
- A drive that's moved to another bay while the array is open counts as failed. So two that trade bays stop the array, and it opens again with both.
- A spare that's being rebuilt counts as a drive in use for rule 27, and the journal doesn't.
- A read that includes an unknowable block reads nothing, and names the first such block.
- Drives of another array are only erased with `overwrite`.
- A `create` that's interrupted may leave labels but no array that opens. Create it again with `overwrite`. The drives that it had begun to erase count as taken, and the others don't. One whose old label survived is used again if its array is opened before dropping it.
- The smallest drive sets the array's size. Regions are made larger than asked if there would be more than 32,000.
- A label whose generation is 2^55 or more counts as damaged, so its drive is taken for a blank one. One just below that is taken as good, though the array then counts past the limit, and its labels are all damaged at the next `open`. Only a forged label gets there.
- The label's fields limit a chunk to 65,535 blocks, and an array to 2^32 - 1 stripes. Space beyond that isn't used.
- A long call of `rebuild` saves its progress every 64 stripes.
- `attach_journal` flushes first, so a journal that has failed unnoticed doesn't cause `:has_journal`. That problem comes before any about the drive. A drive that fails while it's being attached gives `:unusable_drive`.
- A power cut during `attach_journal` or `detach_journal` leaves an array that opens, with that journal or without it.
- A recovery whose journal fails goes on as if there had been none. So does one that finds the journal's label, its index or any of its records damaged, even in a part for a drive that has since gone missing.
- A journal that moves or comes back before any call has noticed has missed nothing, so `open` still finds and uses it.
- A journal's drive belongs to its array, even once it's dropped, so others need `overwrite`. Its own array may take a dropped one as a journal or a spare without that, but never a working one as a spare.
- `detach_journal` succeeds if the journal has failed, but can't blank that drive, which then counts as a dropped journal.
- An unknowable block that's written again but not flushed may be unknowable again after a power cut, even with a journal.
