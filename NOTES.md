# Notes

## Open questions
- **Should a drive with no list to fetch be refused for shipping?** It can be passed and shipped without a download by this release, and then never gets a list. Rule 15 can't hold for it, since the customer's check has nothing to go by and sends no receipt. The ticket leaves other replies as they are, so it still ships, and README.md says what to do.

## Rules that always hold
1. Every byte that I asked for is on exactly one active drive, and so is every empty file. A drive is active until it has been replaced.
2. No drive is given more than it holds after rounding to its blocks, or a file over its size limit. That counts its own checksum list.
3. My file is never split if any drive in stock could hold it when empty, even if the restore is then refused. This is about whole files, and not a part whose file's other parts are on other drives.
4. Replacing a failed drive never changes what's on any other drive, verified or not.
5. Each of my files either comes off the drives, once rejoined in a folder that has just that restore's drives, exactly as I uploaded it, or is named as damaged, both in the archive and in my restore. Wrong bytes are never in a checksum list.
6. No other customer can see or change my backups and restores.
7. Among drives that are planned together, those that hold something urgent are numbered before those that don't, however tight the stock.
8. With drives to spare, a file that needs a particular drive doesn't scatter my other folders or my urgent files.
9. Keeping folders together, or urgent files first, never gets my restore or a replacement refused.
10. Damage to one file never keeps another off a drive.
11. Finding damage never changes what any drive is assigned, or its status.
12. A drive of my restore is shipped only when it's verified, only once, and only to the address that I have set at that moment.
13. A drive that was shipped to me is never given to another restore until a technician has wiped it, or written it off and registered it again.
14. Losing a drive changes no shipment, and no other drive that hasn't failed.
15. If my drive passed the technician's check and hasn't changed since, it passes mine, however full it is.
16. If a file or part on my drive is changed or lost, and the file isn't marked as damaged, my check never says `received`, whatever became of the drive's own list.
17. Deleting my backup erases every stored copy of it that can be removed.

## Other rules
Accounts
- Anyone may sign up, and neither an account nor a restore needs approval.
- The stock is shared, so a customer's own restores can show that drives have gone, though not to whom.

Backups
- A backup keeps files' paths and bytes. It doesn't keep empty folders, links, modes or times.
- A path is UTF-8, of up to 1,024 bytes and 255 in each name, with no backslash or ASCII control character. No name is `.` or `..`, even if a `;` follows. A file and a folder can't share one.
- Names are kept as uploaded. FAT and exFAT can't store some, such as `a:b`, or both `a` and `A`, and such a drive fails its verification.
- Uploading to the same path again replaces the file. An upload is the whole file, as it is: a `Content-Range` for less than the whole file gets 400, and a `Content-Encoding` gets 415.
- Transfers can't be resumed. An upload or a download that's cut off has to begin again.
- If the server's copy of a file is damaged, its own download gets 500 or is cut short. If the copy is missing, the status is 503.
- After an upgrade from a release that didn't check parts, the server reads each file of over 16 MiB once, in the background. Until then, or for as long as the file is damaged, an archive pauses to read all of it before sending a part. So an archive has no limit on its CPU time.
- A backup can't be changed or deleted while a restore of it is open. The customer can start another.
- Erasing goes on in the background. A stored copy that can't be removed is logged, and holds up no other. It's tried again at each start, and after waits that double from a second to ten minutes, for as long as it takes.
- A customer may have 100 backups, each of 100,000 files and 16 TiB, and 10 open restores.

Planning
- A restore that the stock can't hold is refused with 409, and reserves nothing. The search is greedy, so it may refuse a tight fit, such as files of 510, 500 and 500 kB on drives of 1,000 and 990 kB. A large drive with a tiny file limit can also get a restore refused for too many parts. On rare occasions the search divides a folder that needs a particular drive, though that drive is free.
- A restore's request holds 64 KiB, or about 1,000 paths. A larger one gets 413.
- Whatever is listed in `first` is restored, even if `paths` leaves it out. A path that names nothing is refused.
- What's needed first goes on the lowest-numbered drives, even if that parts it from its folder. Otherwise, a folder that fits on one drive gets a new drive sooner than be divided.
- If the stock is too tight for those two, folders are divided, and then the urgent files spread over more drives. `needed_first` always marks the drives that hold something urgent.
- The stock is never too tight if the urgent files together, and the remaining files of each top-level folder, could each have a drive to themselves. Files outside any folder count as one folder.
- The same goes at any depth: if the urgent files and each folder at that depth could have a drive each, none of them is divided. The files that are directly in a folder higher up count as one folder.
- Each part of a split file sets aside 2,048 bytes, rounded up to blocks, for its instructions. So a drive's `max_file_size` has to be at least 2,048. Its `used` counts all of that room, and not its checksum list, so it can be more or less than is written. A plan makes at most 100,000 cuts.

Drives
- Only file data, rounded up to blocks, is counted. Technicians allow for a file system's overhead in the capacity that they register.
- A failed drive keeps its bytes until the stock can replace it. The restore shows `needs_drives` until a technician adds drives and replans.
- A failed drive's contents go only onto drives from the stock, under new numbers. Parts that touch are joined first, so a file can become whole again. If the rest of a file is on other drives, its part is cut again sooner than be refused, even if a drive in stock could hold the whole file. If several failed drives are waiting, all are replaced or none.
- A verified, shipped or delivered drive can still be reported as failed. Passing one changes nothing. A failure is final, and repeating the report does no harm.
- REJOIN.txt is made at each download, so a drive that was filled earlier keeps the wording that it was given until it's filled again.
- A customer who has already copied a drive that then fails can copy its replacements over it. Rejoining skips the parts that are left over.
- A drive that was never shipped leaves the list when it fails or its restore is closed, since it may hold a customer's files. A technician registers it again once it's wiped.
- Only a technician closes a restore, and the customer then no longer sees it. A drive only lists what's on it, and not what's damaged or on the others, so it stays open until they have their files. Closing gets 409 `in_transit` while any drive is `shipped`.
- The stock holds at most 1,000 drives, with 32 different pairs of block size and file limit.

A drive's own checksum list
- `SERIAL/drive-N.sha256` has the lines of `SERIAL.sha256`, in order, without the leading `SERIAL/`. N is the drive's number, with no leading zeros. It has no line for itself or for what this download found damaged, and is empty if nothing else is left.
- `SERIAL.sha256` ends with a line for it. It isn't one of the drive's `pieces` or the restore's files.
- Plans set no room aside for it. It's left out, along with that line, just if it's over the drive's file limit or its blocks don't fit beside everything else. It's never cut short. Instructions count at their real size. A damaged name counts at its planned size, since an earlier download may have left it on the drive.
- It's made at each download, so replacements and the drives of older restores get one too.

The list that a customer fetches
- A download saves it in the same change as its marks. Later damage or mending on the server doesn't change it until another download.
- What counts is the drive's status when the download ends. If it's `copying`, the list becomes just that download's, which may be empty. If it's `verified`, the download only drops the lines that it found damaged, or sets the list if there was none. Once the drive has been shipped, the list never changes, and one that has none never gets one.
- Another customer, an unknown number and a closed restore get 404. A `failed` or `replaced` drive gets 409 `already_failed`. Otherwise a drive with no list gets 409 `no_list`, as when it was never downloaded to the end, or only by an earlier release.

Shipping
- An address has 1 to 500 bytes, and may have line breaks. A tracking number has 1 to 100. Both are kept and compared byte for byte. A restore shows no `address` until it has one.
- Only a restore's customer sets its address, and may change it at any time. That may be a technician, if the restore is their own. Any other technician gets 403, and another customer 404.
- A parcel is refused, in this order, with 400 for an empty list or a repeated number, 404 for an unknown number, 409 `wrong_address`, and 409 `not_shippable` if any of its drives isn't `verified`. A refusal ships nothing. A drive needn't wait for the others, and may have marks of damage.
- Repeating an earlier shipment's drives, in any order, with its tracking and address, gets 200 and changes nothing, even if the address has changed or a drive has failed since. Once the restore is closed, it gets 404.
- Shipments are numbered from 1, oldest first. Each lists its drives in ascending order, and never changes.
- A receipt for a drive that was never shipped gets 409 `not_shipped`, even if it has failed. Otherwise `received` for a failed drive gets 409 `already_failed`. Repeating a receipt does no harm.
- A receipt of `failed` does just what a failed verification does, even for a delivered drive. So it also replaces any other failed drives that are waiting, and tries again if it's repeated while its drive is waiting.
- Apart from its address and receipts, a customer can change nothing about a restore.

Getting drives back
- From shipping on, a drive is listed with `out_with`, the customer's name. When it fails or its restore is closed, it loses `restore` but stays listed. It isn't in stock, and its serial stays taken.
- Wiping puts it back in stock as it was registered, or gets 409 if that would pass the stock's limits. Deleting writes it off. Both get 409 `drive_in_use` while it shows a `restore`. Wiping a drive that's in stock changes nothing.

Damage
- A file is damaged if the server's copy is changed, missing, unreadable or of the wrong length. A part is damaged if the damage is in a 16 MiB that it touches, or can't be narrowed down: the copy can't be opened, has the wrong length, or is an older file that the server hadn't yet read when it went bad.
- A server that has run out of file handles fails the archive, and calls nothing damaged.
- `SERIAL.damaged` is spelled and ordered as `SERIAL.sha256` would have had those names, and is left out if there are none. What's under such a name is never longer than planned. A REJOIN.txt is sent even if all of its parts are damaged.
- A drive's marks and the list to fetch are saved before either of the archive's checksum lists is sent. If they can't be, the archive fails. A download that's cut off before then changes neither.
- What counts is the drive's status when the download ends. If it's `copying`, its marks become just what that download found. If it has ever been shipped, they don't change, though the archive still ends and names what it found. Otherwise the download only adds marks.
- The archive of a `shipped` or `delivered` drive gets 409 `already_shipped`.
- A failed drive's marks count until it's replaced. It then still shows their number, and its replacements begin with none.
- The archive's route saves marks, so it answers `HEAD` with 405.
