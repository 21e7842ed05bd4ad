#!/usr/bin/env python3
"""Times the built server on the largest backup and stock, and on a file of over 8 GiB.

Usage: slow/largest.py PROGRAM. It takes a few minutes and 10 GB of temporary disk space.
"""
import hashlib
import http.client
import io
import json
import os
import subprocess
import sys
import tarfile
import tempfile
import threading
import time
from concurrent.futures import ThreadPoolExecutor
from contextlib import contextmanager

PORT = int(os.environ.get("PORT", 8123))
FILES = 100_000
DRIVES = 1000
MEBIBYTE = bytes(range(256)) * 4096
HUGE_MEBIBYTES = 8193
local = threading.local()


def send(token, method, route, body=None, status=None):
    if not hasattr(local, "connection") or time.time() - local.last_used > 5:
        local.connection = http.client.HTTPConnection("127.0.0.1", PORT, timeout=120)
    local.last_used = time.time()
    headers = {"Authorization": f"Bearer {token}"} if token else {}
    if isinstance(body, dict):
        body, headers["Content-Type"] = json.dumps(body), "application/json"
    local.connection.request(method, route, body, headers)
    reply = local.connection.getresponse()
    assert reply.status == status if status else reply.status < 300, (reply.status, reply.read())
    return reply


def call(*args, **options):
    return json.loads(send(*args, **options).read() or "null")


@contextmanager
def timed(label):
    start = time.time()
    yield
    print(f"{time.time() - start:7.2f} s  {label}", flush=True)


def path_of(number):
    """The longest path, as deep as it can be."""
    return "d/" * 508 + f"{number // 100:03}/{number % 100:04}"


def stored_files(data):
    return [entry.path for entry in os.scandir(f"{data}/contents")]


def flip_first_byte(path):
    with open(path, "r+b") as file:
        byte = file.read(1)[0]
        file.seek(0)
        file.write(bytes([byte ^ 1]))


def damaged_drive(admin, ann, restore, data):
    """Spoils every file of a restore that's on one drive, and then mends them."""
    def download(label, marks):
        with timed(f"download it with {label}"):
            send(admin, "GET", f"{restore}/drives/1/archive").read()
        assert call(ann, "GET", restore)["drives"][0]["damaged"] == marks

    for path in stored_files(data):
        flip_first_byte(path)
    download("every file changed", FILES)
    with timed("look for a file that isn't damaged"):
        assert call(ann, "GET", f"{restore}/files?damaged=false") == {"items": [], "next": None}
    for path in stored_files(data):
        flip_first_byte(path)
    download("every file mended", 0)
    os.rename(f"{data}/contents", f"{data}/away")
    download("every file missing", FILES)
    os.rename(f"{data}/away", f"{data}/contents")
    with timed("pass it"):
        call(admin, "POST", f"{restore}/drives/1/verification", {"result": "passed"})
    download("every file back", FILES)


def roomy_drive(admin, ann, request):
    """Downloads every file onto a drive that has room for its own list, under the longest serial."""
    serial = "S" * 64
    call(admin, "POST", "/drives", {"serial": serial, "capacity": 10**9, "block_size": 4096})
    restore = "/restores/" + call(ann, "POST", "/restores", request)["id"]
    with timed("download a drive that has room for its own list"):
        archive = send(admin, "GET", f"{restore}/drives/1/archive").read()
    members = tarfile.open(fileobj=io.BytesIO(archive))
    own = members.extractfile(f"{serial}/drive-1.sha256").read()
    *lines, last = members.extractfile(f"{serial}.sha256").read().decode().splitlines(True)
    assert len(lines) == FILES and own.decode() == "".join(lines).replace(f"{serial}/", "")
    assert last == f"{hashlib.sha256(own).hexdigest()}  {serial}/drive-1.sha256\n"
    with timed("fetch its list"):
        assert send(ann, "GET", f"{restore}/drives/1/checksums").read() == own
    call(admin, "DELETE", restore)


def split_drive(admin, ann, request, data):
    """Cuts every file in two on one drive, whose list then has the most lines."""
    drive = {"serial": "split", "capacity": 10**10, "block_size": 512, "max_file_size": 2048}
    call(admin, "POST", "/drives", drive)
    restore = "/restores/" + call(ann, "POST", "/restores", request)["id"]

    def download(label, lines):
        with timed(f"download {label}"):
            send(admin, "GET", f"{restore}/drives/1/archive").read()
        with timed("fetch its list"):
            assert send(ann, "GET", f"{restore}/drives/1/checksums").read().count(b"\n") == lines

    download("a drive that has every file in two parts", 3 * FILES)
    call(admin, "POST", f"{restore}/drives/1/verification", {"result": "passed"})
    for path in stored_files(data)[::2]:
        flip_first_byte(path)
    download("it once it's verified, with half of the files changed", 2 * FILES)
    with timed("close the restore"):
        call(admin, "DELETE", restore)


def erase_backup(ann, backup, data):
    """Deletes a backup of which only the last 1,000 copies can be removed, and then frees the rest."""
    def wait_until(left):
        deadline = time.time() + 300
        while len(stored_files(data)) > left:
            assert time.time() < deadline, "the backup wasn't erased"
            time.sleep(1)

    wait_until(FILES)
    stuck = sorted(stored_files(data))[:-1000]
    for path in stuck:
        os.remove(path)
        os.makedirs(f"{path}/inside")
    with timed(f"erase the backup, but for {len(stuck)} copies that are stuck"):
        call(ann, "DELETE", f"/backups/{backup}")
        wait_until(len(stuck))
    with timed("free those, and erase them"):
        for path in stuck:
            os.rmdir(f"{path}/inside")
        wait_until(0)


def ship_drives(admin, ann, restore):
    """Ships each working drive by itself with the longest label, and has it received."""
    address = "\x01" * 500
    with timed("set the address"):
        drives = call(ann, "PUT", f"{restore}/address", {"address": address})["drives"]
    numbers = [drive["number"] for drive in drives if drive["status"] == "copying"]
    with timed(f"pass {len(numbers)} drives"):
        for number in numbers:
            call(admin, "POST", f"{restore}/drives/{number}/verification", {"result": "passed"})
    label = {"tracking": "\x01" * 100, "address": address}
    with timed("refuse one parcel of them all, with a replaced drive"):
        call(admin, "POST", f"{restore}/shipments", {"drives": numbers + [1], **label}, 409)
    with timed("ship them one at a time"):
        for number in numbers:
            call(admin, "POST", f"{restore}/shipments", {"drives": [number], **label}, 201)
    with timed("receive them"):
        for number in numbers:
            reply = call(ann, "POST", f"{restore}/drives/{number}/receipt", {"result": "received"})
    assert reply["status"] == "delivered" and len(reply["shipments"]) == len(numbers)


def many_files(admin, ann, data):
    backup = call(ann, "POST", "/backups", {"name": "many"})["id"]

    def upload(number):
        call(ann, "PUT", f"/backups/{backup}/files/{path_of(number)}", b"x" * 2049)

    def add_drive(number, blocks, formats=32):
        call(admin, "POST", "/drives", {
            "serial": f"D{number}", "capacity": blocks * 4096 + 999, "block_size": 4096,
            "max_file_size": 4096 + number % formats,
        })

    with timed(f"upload {FILES} files"), ThreadPoolExecutor(16) as pool:
        list(pool.map(upload, range(FILES)))
    call(ann, "PUT", f"/backups/{backup}/files/one-too-many", b"", 409)

    for number in range(DRIVES - 1):
        add_drive(number, FILES // DRIVES)
    request = {"backup": backup, "first": [path_of(FILES - 1)]}
    with timed("refuse a restore that's one drive short"):
        call(ann, "POST", "/restores", request, 409)
    add_drive(DRIVES - 1, FILES // DRIVES)
    with timed(f"plan it on {DRIVES} drives"):
        restore = "/restores/" + call(ann, "POST", "/restores", request)["id"]
    with timed("list the last drive's files"):
        assert len(call(ann, "GET", f"{restore}/files?drive={DRIVES}")["items"]) == 100
    add_drive(DRIVES, FILES // DRIVES)
    with timed("replace a drive"):
        reply = call(admin, "POST", f"{restore}/drives/1/verification", {"result": "failed"})
        assert len(reply["drives"]) == DRIVES + 1
    ship_drives(admin, ann, restore)
    add_drive(DRIVES + 1, FILES // DRIVES)
    with timed("replace a delivered drive"):
        reply = call(ann, "POST", f"{restore}/drives/2/receipt", {"result": "failed"})
        assert len(reply["drives"]) == DRIVES + 2
    with timed("close the restore"):
        call(admin, "DELETE", restore)
    returned = [drive["serial"] for drive in reply["drives"][1:-1]]
    with timed(f"wipe {len(returned)} drives"):
        for serial in returned:
            call(admin, "POST", f"/drives/{serial}/wiped")
    for serial in returned:
        call(admin, "DELETE", f"/drives/{serial}")

    add_drive(0, FILES)
    with timed("plan it on one drive"):
        restore = "/restores/" + call(ann, "POST", "/restores", request)["id"]
    with timed("download that drive"):
        assert len(send(admin, "GET", f"{restore}/drives/1/archive").read()) > FILES * 3000
    damaged_drive(admin, ann, restore, data)
    call(admin, "DELETE", restore)
    roomy_drive(admin, ann, request)
    split_drive(admin, ann, request, data)

    call(ann, "PUT", f"/backups/{backup}/files/{path_of(FILES - 2)}", MEBIBYTE)
    call(admin, "POST", "/drives", {"serial": "only", "capacity": len(MEBIBYTE), "block_size": 1})
    for number in range(DRIVES - 1):
        add_drive(number, 1 + number % 250, formats=31)
    call(ann, "PUT", f"/backups/{backup}/files/{path_of(FILES - 3)}", MEBIBYTE)
    with timed("refuse a restore that has room in total, where two files need one drive"):
        call(ann, "POST", "/restores", request, 409)
    call(ann, "PUT", f"/backups/{backup}/files/{path_of(FILES - 3)}", b"x" * 100)
    with timed(f"plan it on {DRIVES} mixed drives, where a file needs the largest"):
        reply = call(ann, "POST", "/restores", request)
        assert [drive["number"] for drive in reply["drives"] if drive["needed_first"]] == [1]
    call(admin, "DELETE", "/restores/" + reply["id"])
    erase_backup(ann, backup, data)


def huge_file(admin, ann, data):
    backup = call(ann, "POST", "/backups", {"name": "huge"})["id"]
    with timed("upload a file of over 8 GiB"):
        chunks = (MEBIBYTE for _ in range(HUGE_MEBIBYTES))
        uploaded = call(ann, "PUT", f"/backups/{backup}/files/huge", chunks)
    stocks = [("whole", 1, 10**12, 10**12), ("in parts", 3, 3 * 10**9, 10**9)]
    for label, drives, capacity, limit in stocks:
        for number in range(drives):
            call(admin, "POST", "/drives", {
                "serial": f"big{number}", "capacity": capacity, "block_size": 4096,
                "max_file_size": limit,
            })
        restore = call(ann, "POST", "/restores", {"backup": backup})
        route, digest = "/restores/" + restore["id"], hashlib.sha256()
        with timed(f"download it {label}"):
            for drive in restore["drives"]:
                reply = send(admin, "GET", f"{route}/drives/{drive['number']}/archive")
                archive = tarfile.open(fileobj=reply, mode="r|", bufsize=len(MEBIBYTE))
                for member in archive:
                    if member.name.endswith(("/huge", ".part")):
                        contents = archive.extractfile(member)
                        while chunk := contents.read(len(MEBIBYTE)):
                            digest.update(chunk)
                reply.read()
        assert digest.hexdigest() == uploaded["sha256"]

        [stored] = stored_files(data)
        flip_first_byte(stored)
        with timed(f"download it {label}, damaged"):
            for drive in restore["drives"]:
                reply = send(admin, "GET", f"{route}/drives/{drive['number']}/archive")
                while reply.read(len(MEBIBYTE)):
                    pass
        assert sum(drive["damaged"] for drive in call(ann, "GET", route)["drives"]) == 1
        flip_first_byte(stored)
        call(admin, "DELETE", route)


def main():
    with tempfile.TemporaryDirectory() as data:
        settings = {"ADMIN_NAME": "admin", "ADMIN_PASSWORD": "admin password"}
        server = subprocess.Popen(
            sys.argv[1], env={"PORT": str(PORT), "DATA": data, **settings}, stdout=subprocess.PIPE)
        try:
            server.stdout.readline()
            admin, ann = (
                call(None, "POST", route, {"name": name, "password": f"{name} password"})["token"]
                for route, name in [("/login", "admin"), ("/join", "ann")])
            many_files(admin, ann, data)
            huge_file(admin, ann, data)
            with open(f"/proc/{server.pid}/status") as status:
                print(*(line for line in status if line.startswith("VmHWM")), end="")
        finally:
            server.terminate()
            server.wait()


main()
