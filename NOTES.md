# Notes

## Rules that must always hold
1. Audio that I flushed reads back exactly after one drive fails, at whatever moment, and I can go on recording.
2. Audio that I flushed reads back exactly after a power cut at any write, even one during recovery.
3. I'm never given wrong audio. A block that a power cut and a missing drive left unknowable gives an error until I write it again, even after a rebuild or a restart. No block outside the marked regions is lost, unless a damaged table leaves it in doubt (rule 22).
4. Once recovery or a rebuild finishes, parity matches data in every stripe, and not just in the sound ones, which have no unknowable block. So a later drive failure costs nothing more.
5. An interrupted rebuild resumes where it left off, and loses nothing that I recorded while it ran.
6. A drive isn't trusted again until it has been rebuilt, once anything was written while it was out, or was unflushed when it was dropped. That's so even with a journal, even if the write went only to other drives, and for both `take_back` and `open`, even as a last resort. The one exception is on labels that an earlier version left when it lost power in a rebuild's last save, as README.md describes.
7. A full-stripe write reads nothing, and recovery revisits only the marked regions.
8. The latest `open` wins. Once it has begun to write, every earlier `DiskArray` of that array fails with `:opened_elsewhere`, and writes nothing. What that hadn't flushed is treated as after a power cut.
9. An `open`, `create`, `start_rebuild`, `attach_journal` or `take_back` that's refused before it writes leaves every running array working, and still able to notice each fault that has struck it. A refused `take_back` never writes to that drive, and leaves my array working.
10. When `flush` succeeds, my audio is on the drives.
11. A rack may hold several arrays, all open at once, and each keeps every promise. Whatever else opens, creates or uses an array, I get my own latest audio or an error.
12. A drive that's taken with `overwrite` counts as failed for the array that had it, which writes to it no more.
13. Asking for an array by its id never gives me another, and writes to no other's drives.
14. Ending without a flush counts as a power cut, and a spare counts as missing for the stripes that its rebuild hasn't reached. So without a journal, both can lead to the loss that rule 3 describes, which is only in the marked regions.
15. A block is never torn: a drive writes its 4,096 bytes whole or not at all. It may keep any of its unflushed blocks and lose the others.
16. With a working journal, my flushed audio reads back exactly after a power cut and one drive failure together, and no block becomes unknowable. That holds whenever the drive failed, for a partly rebuilt spare, however often recovery is cut short, and for all that counts as a power cut. A full journal never refuses a write.
17. A journal never gives me wrong or outdated audio, whatever its drive held before, whenever it fails or comes back, and even with one bit flipped. What a dropped journal holds is never used again, and a damaged record never reaches the other drives, unless a version without checksums left it.
18. Losing the journal never stops a take, or costs more than having had none.
19. With the default options, a take of full stripes writes at most 2.1 times as many blocks with a journal as without.
20. A power cut during `take_back` costs me no audio. The array opens either healthy, or degraded with the drive still there to be taken back.
21. `open` only takes a drive back by itself as a last resort: when a degraded array has one more drive missing, and the drive that it dropped is there and is one that `take_back` would accept. It then always does, and a power cut during that `open` costs me no audio.
22. Damage to one drive's table of lost blocks never gives me wrong audio, so a block that really was lost stays so. With three or more drives in use and nothing unflushed, it changes no answer, and `open` puts that table right. Otherwise a block in doubt may count as unknowable. A block outside the array is never listed, whatever the tables hold.
23. Once a call on a value has failed with `:no_power`, `:too_many_failures` or `:opened_elsewhere`, its status is `:stopped` for good, and it isn't until then.

## Other rules
- An `open` has begun to write once it sends its first write, even if that fails. `:opened_elsewhere` then comes before any other problem, even one that had already stopped the earlier value.
- One failed request is enough to drop a drive. If it comes back, it can be used as a spare. If it was the spare, the rebuild starts again.
- A dropped drive can still be taken back after a rebuild onto another drive has failed, but not once one has finished.
- If another drive fails while `take_back` is saving the labels, the call succeeds, and the array is degraded without that one.
- Rules 9 and 20 are about what follows the flush with which `take_back` begins. That flush writes to the drives in use, even if the call is then refused, and until it ends, earlier writes are at risk as in rule 14.
- A second missing drive stops reads too, even during a rebuild. The array opens again if that drive comes back, as if after a power cut, whichever of the two failures it met first.
- Two drives that trade bays while the array is open stop it, and it opens again with both.
- A spare that's being rebuilt counts as a drive in use for rule 22, and the journal doesn't.
- A read that includes an unknowable block reads nothing, and names the first such block.
- A `create` that's interrupted may leave labels but no array that opens. Create it again with `overwrite`. The drives that it had begun to erase count as taken, and the others don't. One whose old label survived is used again if its array is opened before dropping it.
- The smallest drive sets the array's size. Regions are made larger than asked if there would be more than 32,000.
- A label whose generation is 2^55 or more counts as damaged, so its drive is taken for a blank one. One just below that is taken as good, though the array then counts past the limit, and its labels are all damaged at the next `open`. Only a forged label gets there.
- The label's fields limit a chunk to 65,535 blocks, and an array to 2^32 - 1 stripes. Space beyond that isn't used.
- A long call of `rebuild` saves its progress every 64 stripes.
- A journal that has failed unnoticed doesn't cause `:has_journal`. That problem comes before any about the drive. A drive that fails while it's being attached gives `:unusable_drive`.
- A power cut during `attach_journal` or `detach_journal` leaves an array that opens, with that journal or without it.
- A recovery whose journal fails goes on as if there had been none. So does one that finds the journal's label, its index or any of its records damaged, even in a part for a drive that has since gone missing.
- A journal that moves or comes back before any call has noticed has missed nothing, so `open` still finds and uses it.
- A journal's drive belongs to its array even once it's dropped, so others need `overwrite`. Its own array may take a dropped one as a journal or a spare without that, but never a working one as a spare.
- `detach_journal` succeeds if the journal has failed, but can't blank that drive, which then counts as a dropped journal.
