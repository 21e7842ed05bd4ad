# Reviews

## 2027-01-08, at 4e1a4db
**No bug found.** The gaps below are all named in README.md or NOTES.md, and each was seen in the built server.

### For the owner to decide, worst first
1. **Most drives of a large restore get no `drive-N.sha256`,** though the ticket gives one to every drive. One folder of 2,000 photos, of 5 to 40 kB, went onto seven drives of 8,000,000 bytes in blocks of 4,096, and only the last had a list. A 20,000,000-byte film on three such drives had one on drive 3 alone. No reply says so. Unless the technician sends a list, Ann's step in README.md calls the sound drive `failed`. Its archive then gets 409, so the list can't be fetched, and a replacement of the same size has none either. This is the open question in NOTES.md. Should plans set room aside?
2. **An emptied or shortened list passes a spoiled drive.** Fill D1 with `a` and `b`, empty `D1/drive-1.sha256`, and delete `D1/files`. Ann's step says `received`. It also does if the list loses its last line and `b` is deleted. README.md's steps can make such a list themselves: with the download cut off after 1,024 bytes, they print errors, but still send `passed` and write an empty list for Ann, which passes the drive without `b`. Should Ann have a way to check the list itself?
3. **A passed check doesn't mean that all her files came.** Damage the server's copy of `a`, then fill and ship D1. Ann's check passes, the restore is `delivered`, and nothing on the drive mentions `a`. Once a technician closes the restore, `?damaged=true` gets 404, so she may never be told. Should the drive name what's missing?
4. **A download to somewhere else clears a mark.** Fill D1 while `a` is damaged, mend the copy, download the archive without unpacking it onto D1, and pass D1. It lacks `a`, but shows `damaged` 0, and both checks pass. README.md warns against this, and an earlier ticket accepted it.
5. **One stranger can hold ten drives with an empty file.** Bo signs up, uploads one, and requests ten restores, which take all ten 1 TB drives. Ann's restore gets 409. README.md asks for a trusted network.
6. **A restore that fits can be refused.** NOTES.md's two examples are real. Its tight fit gets 409, and a 300 MB file that two 200 MB drives take gets `too_many_parts` once a 1 GB drive with a 2,048-byte limit joins them. With mixed block sizes the fit needn't be very tight: `f5` of 9,000 bytes, `b/f0` of 5,000, and `a/f1`, `a/f4`, `b/f2`, `b/f3` and `b/f6` of 100 each are refused on drives of 11,000 bytes (blocks of 8,192) and 16,000 (blocks of 512). With `b/f0` alone on the first, neither is over 75% full. It's rare: 6 of 33,000 drawn stocks that had a plan with 15% to spare.

### What was tried, and held
- Over 50 odd paths, such as shell syntax, `%`, `END` and unusual Unicode, through upload, download, paging, tar, both checksum lists and rejoining, in dash and bash.
- About 12,000 drawn requests for restores, and 23,000 replacements. Bytes were assigned once, no archive overfilled its drive, and no file was split needlessly. No folder was divided where NOTES.md says it won't be, and a drive like the failed one was always enough. About 2,000 were merged, with their failed drives, and rejoined.
- Uploads that were cut short or overtaken by a restore. Stored copies that were changed, or replaced by a folder, a link or a pipe.
- Strangers and a dismissed technician. Eight callers at once requesting, shipping and reporting a loss. Five kills during uploads, which lost no acknowledged file and left no stray bytes.
- 100,000 files with paths of 972 bytes, through 15 replacements and a restart, and one file in 100,000 parts. About 440 drawn stocks of up to 1,000 drives for a tree of 100,000 files, none of which took over 1.4 s.

Not tried: real FAT or exFAT drives, a full disk, and data from an earlier release.

## 2027-01-08, second review, at 665efac
**One bug found.** This review looked where the first didn't, and that one's six gaps still stand.

### Bug: with two restores, following REJOIN.txt drops a file with no warning
- **Input.** The stock is D1 and D2, each of 100,000 bytes in blocks of 512, with a `max_file_size` of 4,096. Ann has two backups. One holds `laptop.img`, which is 10,000 bytes of `l`, and the other `desktop.img`, which is 10,000 bytes of `d`. She restores both, and both drives pass both checks and are delivered. Each drive's REJOIN.txt says "copy all of your drives into one folder", so she runs:

      mkdir all; cp -R D1/. all; cp -R D2/. all; cd all
      for script in parts/*/REJOIN.txt; do sh "$script"; done
      sha256sum -c drive-*.sha256

- **Right answer.** She has both `files/laptop.img` and `files/desktop.img`, or has been told to keep the restores apart. NOTES.md's rule 5 says that each of her files comes off the drives, once rejoined, or is named as damaged. She may have ten restores open, the two files have different paths, and neither the drives, README.md nor NOTES.md says that each restore needs its own folder.
- **What happened.** Every command succeeds, and every line of the check says `OK`, but `files/` has only `desktop.img`. Nothing in the folder mentions `laptop.img`, since D2's `parts/0/` and `drive-1.sha256` have overwritten D1's. Both restores are `delivered`, with nothing damaged. The drives themselves are sound, and each rejoins in a folder of its own, so she can still get the file until she sends D1 back.

### For the owner to decide, worst first
1. **A copy of the data folder, taken while the server runs, can lack files.** README.md says to "back up the whole folder", and doesn't say to stop the server. Three copies were made by `cp -a` while a backup of 3,000 files was being uploaded again without a pause. Each one started, but 397 to 1,209 of the files got 503, though all had been backed up before the copying began. Should README.md say how to take a safe copy?
2. **A replacement's files have the same times as the failed drive's.** NOTES.md lets Ann copy one over the other, but `cp -au` skips the good files and keeps the spoiled ones. The replacement's own list does catch that, if she runs it in that folder.
3. **One stored copy that can't be removed keeps others of a deleted backup on the disk.** With the first of 21 copies replaced by a folder that isn't empty, the deletion got 204, and the other 20 stayed through each retry that was watched. Only the log says so. Another backup was erased as usual.

### What was tried, and held
- Data from six earlier releases, back to the first, each after a clean stop and after a kill during an upload. Each had a restore with verified, replaced and failed drives, which was then replanned, rejoined, shipped and closed. No reply lost anything, and no stray bytes were left.
- A simulated full disk followed by a power loss, a limit on file size, 128 file handles for 150 callers, and 256 MB of memory for 27 archives at once. Requests were refused, but no file was lost or wrongly marked. On the full disk, deleting a backup also got 507.
- A changed byte on either side of a 16 MiB boundary, in 117 archives of split files. Each named just the parts that it should. A damaged file's own download never completed, at nine sizes, in HTTP/1.0 or 1.1.
- Slow and stalled transfers, and a stop or a kill during an archive.
- Repeated and odd upload headers, encoded slashes, idempotency keys, another customer's cursor, extreme drive numbers, a stranger who takes the admin's name first, and contents/ behind a link.
- 100,000 files uploaded twice, with the old bytes gone 7 s later. Paging through their restore took 5 s, and 64 callers at once were all answered.
- Drawn plans and replacements at real sizes, with files of up to 3 TB, FAT32's file limit and blocks of up to 128 KiB. With room to spare, none was refused or took an empty drive.

Not tried: real FAT or exFAT drives, a real full disk, and unpacking or rejoining on Windows or macOS.
