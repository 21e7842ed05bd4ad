# Looking after the service

This is advice for technicians and whoever runs the server. The numbered steps are those in [README.md](README.md).

## Copying the server

Uploaded bytes are in the data folder's contents/, beside the store, so copy the whole folder, and **stop the server first.** A running server erases a file's old bytes once it's uploaded again. A copy that's taken meanwhile can therefore lack files, even ones that were backed up long before.

```sh
# $server is the server's process id.
kill $server
while kill -0 $server 2> /dev/null; do sleep 1; done
cp -RLp data data-copy  # This follows a link, in case contents/ is on another disk.
```

Then start it again. To use the copy, start the server with `DATA=data-copy`. A script in test/ runs these commands as they're written, and checks that the copy has every file.

## A file that's damaged on the server

The archive still has everything else. `SERIAL.damaged` names each damaged file or part, one to a line. What's under those names may be absent or wrong, so step 4 deletes it, and it isn't in that download's checksum lists. That's no fault of the drive's, so don't report it as failed.

The server's log names the bad copy in contents/. If you can put a good one there, download the drive again, which clears the file's mark unless the drive has been verified. Step 4 verifies it, so mend the copy first if you know of the damage. Otherwise the restore can still be `ready`, and its drives shipped, with the file missing.

## A drive with no checksum list

If fetching a drive's list gets 409 `no_list`, the drive was never downloaded to the end, or only by an earlier release. That's no fault of the drive's either.

If it hasn't been shipped, the technician does step 4 again, even if the drive is verified. That saves a list.

If it has been shipped, it never gets one, so the customer checks it by hand and sends her receipt herself. `GET /restores/:id/files?drive=N` shows what should be on it, with each file's SHA-256, and rejoining checks a split file. The drive's own list, `drive-N.sha256`, only shows that what it still names is sound. If she can't be sure, she reports the drive as `failed`, and its replacement gets a list.

## Upgrading

An earlier release may not have saved checksum lists. So after an upgrade, do step 4 again for each drive that was filled earlier and hasn't been shipped, even if it's verified.

## How long the largest jobs take

slow/largest.py times most of these. They're for a backup of 100,000 files, on four cores.

| Job | Time |
|-|-|
| Planning it on 1,000 drives | 0.3 to 0.5 s |
| The same, if some files need particular drives | About 1 s, or 2 s for a tight stock and folders that branch 500 levels deep |
| Refusing it | About 1 s, or 2 to 5 s if the stock has room in total |
| Saving an address, a shipment or a receipt | Under 0.1 s |
| Replacing a lost drive | About 0.2 s |
| Downloading it on one drive, even if every file is damaged or split | 2 to 3 s |
| Fetching that drive's list | About 0.3 s |
| Erasing it | About 20 s |

Other writes wait while a plan is made, and such a request is stopped after 10 s of CPU time. A replacement may repeat a refusal's tries, to cut parts again.
