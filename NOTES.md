# Notes

## Open questions
- **What does "no available drive can hold it whole" mean once drives are partly full?** We take the strict reading: a file is split only if it would fit on none of the drives in stock, even empty. So three 600 GB files and two 1 TB drives get "not enough drives", though splitting one file would make them fit.
- **What if a drive fails and the stock can't replace it?** Its bytes then can't be on any good drive. The failure is recorded, the bytes stay assigned to the failed drive, and the restore shows `needs_drives` until a technician adds drives and replans.
- **Does a file system's own overhead count?** Only file data, rounded up to blocks, is counted. Technicians should register a capacity that leaves room for folders and file tables.

## Rules that always hold
1. Every byte that I asked for is on exactly one active drive, and so is every empty file. A drive is active until it has been replaced.
2. No drive is given more than it holds after rounding to its blocks, or a file over its size limit.
3. My file is split only when no available drive can hold it whole.
4. Replacing a failed drive never changes what's on any other drive, verified or not.
5. What comes off the drives, once rejoined, is exactly what I uploaded.
6. No other customer can see or change my backups and restores.
