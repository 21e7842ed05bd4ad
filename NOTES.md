# Notes

## Rules that always hold
1. Every byte that I asked for is on exactly one active drive, and so is every empty file. A drive is active until it has been replaced.
2. No drive is given more than it holds after rounding to its blocks, or a file over its size limit. That counts its own checksum list.
3. My file is never split if any drive in stock could hold it when empty, even if the restore is then refused. This is about whole files, and not a part whose file's other parts are on other drives.
4. Trouble doesn't spread. Losing or replacing a drive never changes a shipment, what's on any other drive, or anything else about a drive that hasn't failed. Damage to a file never keeps another off a drive, and finding it never changes what any drive is assigned, or its status.
5. Each of my files either comes off the drives, once rejoined in a folder that has just that restore's drives, exactly as I uploaded it, or is named as damaged, both in the archive and in my restore. Wrong bytes are never in a checksum list.
6. No other customer can see or change my backups and restores.
7. Among drives that are planned together, those that hold something urgent are numbered before those that don't, however tight the stock.
8. With drives to spare, a file that needs a particular drive doesn't scatter my other folders or my urgent files. Keeping those together, or urgent files first, never gets my restore or a replacement refused.
9. A drive of my restore is shipped only when it's verified, only once, and only to the address that I have set at that moment.
10. A drive that was shipped to me is never given to another restore until a technician has wiped it, or written it off and registered it again.
11. If my drive passed README.md's steps for the technician, which always save a list, and hasn't changed since, it passes my check, however full it is. If a file or part on a drive is changed or lost, and the file isn't marked as damaged, my check never says `received`, whatever became of the drive's own list.
12. Deleting my backup erases every stored copy of it that can be removed.

## Other rules
Backups
- A backup keeps files' paths and bytes. It doesn't keep empty folders, links, modes or times.
- A path is UTF-8, of up to 1,024 bytes and 255 in each name, with no backslash or ASCII control character. No name is `.` or `..`, even if a `;` follows. A file and a folder can't share one.
- Names are kept as uploaded. FAT and exFAT can't store some, such as `a:b`, or both `a` and `A`, and such a drive fails its verification.
- Uploading to the same path again replaces the file. An upload is the whole file, as it is: a `Content-Range` for less than the whole file gets 400, and a `Content-Encoding` gets 415.
- Transfers can't be resumed. An upload or a download that's cut off has to begin again.
- A backup can't be changed or deleted while a restore of it is open. The customer can start another.
- Erasing goes on in the background. A stored copy that can't be removed is logged, and is tried again at each start, and after waits that double from a second to ten minutes, for as long as it takes.
- A customer may have 100 backups, each of 100,000 files and 16 TiB, and 10 open restores.

Planning
- A restore that the stock can't hold is refused with 409, and reserves nothing. The stock is shared, so a customer's own restores can show that drives have gone, though not to whom.
- The search is greedy, so it may refuse a tight fit, such as files of 510, 500 and 500 kB on drives of 1,000 and 990 kB. If the block sizes are mixed, it may on rare occasions refuse a fit that has a quarter to spare. A large drive with a tiny file limit can also get a restore refused for too many parts. Rarely, the search divides a folder that needs a particular drive, though that drive is free.
- A restore's request holds 64 KiB, or about 1,000 paths. A larger one gets 413.
- Whatever is listed in `first` is restored, even if `paths` leaves it out.
- What's needed first goes on the lowest-numbered drives, even if that parts it from its folder. Otherwise, a folder that fits on one drive gets a new drive sooner than be divided.
- If the stock is too tight for those two, folders are divided, and then the urgent files spread over more drives. It's never too tight if the urgent files together, and the remaining files of each folder at some one depth, could each have a drive to themselves. None of those is then divided. The files that are directly in a folder higher up, or outside any folder, count as one folder.
- Each part of a split file sets aside 2,048 bytes, rounded up to blocks, for its instructions. So a drive's `max_file_size` has to be at least 2,048. Its `used` counts all of that room, and not its checksum list, so it can be more or less than is written. A plan makes at most 100,000 cuts.

The stock
- It holds at most 1,000 drives, with 32 different pairs of block size and file limit.
- Only file data, rounded up to blocks, is counted. Technicians allow for a file system's overhead in the capacity that they register.
- When a drive fails or its restore is closed, it loses its `restore`, but doesn't go back into stock, since it may hold a customer's files. One that was never shipped leaves the inventory, and a technician registers it again once it's wiped. One that was shipped stays, with the `out_with` that it has had since shipping, and its serial stays taken.
- Wiping puts a drive back in stock as it was registered, or gets 409 if that would pass the stock's limits. Deleting writes it off. Both get 409 `drive_in_use` while it shows a `restore`. Wiping a drive that's in stock changes nothing.

Failed drives
- A verified, shipped or delivered drive can still be reported as failed, and passing it changes nothing. Repeating a verification or a receipt does no harm.
- A receipt of `failed` does just what a failed verification does. Either one tries to replace all of the failed drives that are waiting, and tries again if it's repeated while its own drive is waiting. All are replaced or none.
- A failed drive's contents go only onto drives from the stock, under new numbers. Parts that touch are joined first, so a file can become whole again. If the rest of a file is on other drives, its part is cut again sooner than be refused, even if a drive in stock could hold the whole file.
- A customer who has already copied a drive that then fails can copy its replacements over it. Rejoining skips the parts that are left over. The files on all of a restore's drives have the time of its request, so a copy that only takes newer files, such as `cp -u`, keeps the spoiled ones.

Shipping
- An address has 1 to 500 bytes, and may have line breaks. A tracking number has 1 to 100. Both are kept and compared byte for byte. A restore shows no `address` until it has one.
- A customer may change the address at any time. A technician who sets that of someone else's restore gets 403, and another customer 404.
- A parcel is refused, in this order, with 400 for an empty list or a repeated number, 404 for an unknown number, 409 `wrong_address`, and 409 `not_shippable` if any of its drives isn't `verified`. A refusal ships nothing. A drive needn't wait for the others.
- Repeating an earlier shipment's drives, in any order, with its tracking and address, gets 200 and changes nothing, even if the address has changed or a drive has failed since. Once the restore is closed, it gets 404.
- Shipments are numbered from 1, oldest first. Each lists its drives in ascending order.
- A receipt for a drive that was never shipped gets 409 `not_shipped`, even if it has failed. Otherwise `received` for a failed drive gets 409 `already_failed`.
- Apart from its address and receipts, a customer can change nothing about a restore.
- Closing a restore gets 409 `in_transit` while any drive is `shipped`.

Damage
- A file is damaged if the server's copy is changed, missing, unreadable or of the wrong length. A part is damaged if the damage is in a 16 MiB that it touches, or can't be narrowed down: the copy can't be opened, has the wrong length, or is an older file that the server hadn't yet read when it went bad.
- A damaged file's own download gets 500 or is cut short. If the copy is missing, the status is 503.
- A server that has run out of file handles fails the archive, and calls nothing damaged.
- A failed drive's marks of damage count until it's replaced. It then still shows their number.

A drive's archive
- The archive of a `shipped` or `delivered` drive gets 409 `already_shipped`. The route saves what it finds, so it answers `HEAD` with 405.
- All of it is made at each download, so a drive that was filled earlier keeps the wording of its REJOIN.txt until it's filled again. A REJOIN.txt gives its restore's id, and is sent even if all of its parts are damaged.
- `SERIAL.damaged` is spelled and ordered as `SERIAL.sha256` would have had those names, and is left out if there are none. What's under such a name is never longer than planned.
- The drive's own checksum list, `SERIAL/drive-N.sha256`, has the lines of `SERIAL.sha256`, in order, without the leading `SERIAL/`. N has no leading zeros. It has no line for itself, and is empty if everything else is damaged. `SERIAL.sha256` ends with a line for it. It isn't one of the drive's `pieces` or the restore's files.
- Plans set no room aside for that list, so most drives of a large restore lack it. It's left out, along with its line, just if it's over the drive's file limit or its blocks don't fit beside everything else. It's never cut short. Instructions count at their real size. A damaged name counts at its planned size, since an earlier download may have left it on the drive.
- After an upgrade from a release that didn't check parts, the server reads each file of over 16 MiB once, in the background. Until then, or for as long as the file is damaged, an archive pauses to read all of it before sending a part. So an archive has no limit on its CPU time.

What a download saves
- It saves the drive's marks of damage, and the checksum list that its customer fetches, in one change, before either of the archive's checksum lists is sent. If they can't be saved, the archive fails. A download that's cut off before then changes neither, and nor does later damage or mending on the server.
- What counts is the drive's status when the download ends. The archive ends, and names what it found, whatever that is.

  | The drive | Its marks | Its list to fetch |
  |-|-|-|
  | Is `copying` | Become just what was found | Becomes just this download's, which may be empty |
  | Is `verified` | Gain what was found | Loses the lines that were found damaged, or becomes this download's if there was none |
  | Has failed, and was never shipped | Gain what was found | Doesn't change |
  | Has ever been shipped | Don't change | Doesn't change |

- Fetching a list gets 404 for another customer, an unknown number or a closed restore, and 409 `already_failed` for a `failed` or `replaced` drive. Otherwise a drive with no list gets 409 `no_list`.
