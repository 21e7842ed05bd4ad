#!/usr/bin/env python3
"""Times the built server on the largest backup and stock, and on a file of over 8 GiB.

Usage: slow/largest.py PROGRAM [SCENE...]. With no scene named it runs them all, which takes a few
minutes and 10 GB of temporary disk space.

The largest backup is uploaded once. Each scene gets a server of its own, on a copy of that data with
no drives and no restores, so none depends on what another has done.
"""
import hashlib
import http.client
import io
import json
import os
import shutil
import subprocess
import sys
import tarfile
import tempfile
import threading
import time
from concurrent.futures import ThreadPoolExecutor
from contextlib import contextmanager
from dataclasses import dataclass

PORT = int(os.environ.get("PORT", 8123))
FILES = 100_000
DRIVES = 1000
MEBIBYTE = bytes(range(256)) * 4096
HUGE_MEBIBYTES = 8193
local = threading.local()


def send(token, method, route, body=None, status=None):
    if not hasattr(local, "connection") or time.time() - local.last_used > 5:
        local.connection = http.client.HTTPConnection("127.0.0.1", PORT, timeout=120)
    local.last_used = time.time()
    headers = {"Authorization": f"Bearer {token}"} if token else {}
    if isinstance(body, dict):
        body, headers["Content-Type"] = json.dumps(body), "application/json"
    local.connection.request(method, route, body, headers)
    reply = local.connection.getresponse()
    assert reply.status == status if status else reply.status < 300, (reply.status, reply.read())
    return reply


def call(*args, **options):
    return json.loads(send(*args, **options).read() or "null")


@contextmanager
def timed(label):
    start = time.time()
    yield
    print(f"{time.time() - start:7.2f} s  {label}", flush=True)


def path_of(number):
    """The longest path, as deep as it can be."""
    return "d/" * 508 + f"{number // 100:03}/{number % 100:04}"


def flip_first_byte(path):
    with open(path, "r+b") as file:
        byte = file.read(1)[0]
        file.seek(0)
        file.write(bytes([byte ^ 1]))


@dataclass
class Server:
    """`admin` and `ann` are tokens, and `backup` is the id of Ann's one backup."""
    data: str
    admin: str
    ann: str
    backup: str

    def stored_files(self):
        return [entry.path for entry in os.scandir(f"{self.data}/contents")]

    def upload(self, path, body, status=None):
        return call(self.ann, "PUT", f"/backups/{self.backup}/files/{path}", body, status)

    def add_drive(self, serial, capacity, block_size=4096, **limit):
        drive = {"serial": serial, "capacity": capacity, "block_size": block_size, **limit}
        call(self.admin, "POST", "/drives", drive)

    def add_numbered_drive(self, number, blocks=FILES // DRIVES, formats=32):
        self.add_drive(f"D{number}", blocks * 4096 + 999, max_file_size=4096 + number % formats)

    def request(self, status=None, first=(path_of(FILES - 1),)):
        return call(self.ann, "POST", "/restores", {"backup": self.backup, "first": first}, status)

    def begin_restore(self):
        """Returns the new restore's route."""
        return "/restores/" + self.request()["id"]

    def report(self, restore, number, result):
        return call(self.admin, "POST", f"{restore}/drives/{number}/verification", {"result": result})

    def archive(self, restore, number=1):
        return send(self.admin, "GET", f"{restore}/drives/{number}/archive")

    def fetch_list(self, restore):
        with timed("fetch its list"):
            return send(self.ann, "GET", f"{restore}/drives/1/checksums").read()


@contextmanager
def serving(program, data):
    settings = {"ADMIN_NAME": "admin", "ADMIN_PASSWORD": "admin password"}
    process = subprocess.Popen(
        program, env={"PORT": str(PORT), "DATA": data, **settings}, stdout=subprocess.PIPE)
    try:
        process.stdout.readline()
        yield
        with open(f"/proc/{process.pid}/status") as status:
            print(*(line for line in status if line.startswith("VmHWM")), end="", flush=True)
    finally:
        local.last_used = 0  # The next server needs a new connection.
        process.terminate()
        process.wait()


def sign_in(data):
    """Signs Ann up on a new server, and gives her an empty backup. Scenes find its files in `data`."""
    admin, ann = (
        call(None, "POST", route, {"name": name, "password": f"{name} password"})["token"]
        for route, name in [("/login", "admin"), ("/join", "ann")])
    return Server(data, admin, ann, call(ann, "POST", "/backups", {"name": "largest"})["id"])


def upload_largest_backup(server):
    with timed(f"upload {FILES} files"), ThreadPoolExecutor(16) as pool:
        list(pool.map(lambda number: server.upload(path_of(number), b"x" * 2049), range(FILES)))
    server.upload("one-too-many", b"", 409)


def many_drives(server):
    """Plans the backup on the largest stock, which it just fits, and replaces a drive."""
    for number in range(DRIVES - 1):
        server.add_numbered_drive(number)
    with timed("refuse a restore that's one drive short"):
        server.request(409)
    server.add_numbered_drive(DRIVES - 1)
    with timed(f"plan it on {DRIVES} drives"):
        restore = server.begin_restore()
    with timed("list the last drive's files"):
        assert len(call(server.ann, "GET", f"{restore}/files?drive={DRIVES}")["items"]) == 100
    server.add_numbered_drive(DRIVES)
    with timed("replace a drive"):
        assert len(server.report(restore, 1, "failed")["drives"]) == DRIVES + 1


def mixed_drives(server):
    """Plans the backup when only one drive in the largest stock can take its large files."""
    server.add_drive("only", len(MEBIBYTE), block_size=1)
    for number in range(DRIVES - 1):
        server.add_numbered_drive(number, 1 + number % 250, formats=31)
    for number in [FILES - 2, FILES - 3]:
        server.upload(path_of(number), MEBIBYTE)
    with timed("refuse a restore that has room in total, where two files need one drive"):
        server.request(409)
    server.upload(path_of(FILES - 3), b"x" * 100)
    with timed(f"plan it on {DRIVES} mixed drives, where a file needs the largest"):
        drives = server.request()["drives"]
    assert [drive["number"] for drive in drives if drive["needed_first"]] == [1]


def shipping(server):
    """Ships the most drives, each by itself with the longest label, and takes them back."""
    admin, ann = server.admin, server.ann
    for number in range(DRIVES):
        server.add_numbered_drive(number)
    restore = server.begin_restore()
    server.add_numbered_drive(DRIVES)
    server.report(restore, 1, "failed")

    address = "\x01" * 500
    with timed("set the address"):
        drives = call(ann, "PUT", f"{restore}/address", {"address": address})["drives"]
    numbers = [drive["number"] for drive in drives if drive["status"] == "copying"]
    with timed(f"pass {len(numbers)} drives"):
        for number in numbers:
            server.report(restore, number, "passed")
    label = {"tracking": "\x01" * 100, "address": address}
    with timed("refuse one parcel of them all, with a replaced drive"):
        call(admin, "POST", f"{restore}/shipments", {"drives": numbers + [1], **label}, 409)
    with timed("ship them one at a time"):
        for number in numbers:
            call(admin, "POST", f"{restore}/shipments", {"drives": [number], **label}, 201)
    with timed("receive them"):
        for number in numbers:
            reply = call(ann, "POST", f"{restore}/drives/{number}/receipt", {"result": "received"})
    assert reply["status"] == "delivered" and len(reply["shipments"]) == len(numbers)

    server.add_numbered_drive(DRIVES + 1)
    with timed("replace a delivered drive"):
        drives = call(ann, "POST", f"{restore}/drives/2/receipt", {"result": "failed"})["drives"]
    assert len(drives) == DRIVES + 2
    with timed("close the restore"):
        call(admin, "DELETE", restore)
    returned = [drive["serial"] for drive in drives[1:-1]]
    with timed(f"wipe {len(returned)} drives"):
        for serial in returned:
            call(admin, "POST", f"/drives/{serial}/wiped")
    for serial in returned:
        call(admin, "DELETE", f"/drives/{serial}")


def full_drive(server):
    """Downloads every file onto one drive, and again as they're all spoiled and mended."""
    server.add_numbered_drive(0, FILES)
    with timed("plan it on one drive"):
        restore = server.begin_restore()

    def download(label, marks):
        with timed(f"download it with {label}"):
            server.archive(restore).read()
        assert call(server.ann, "GET", restore)["drives"][0]["damaged"] == marks

    with timed("download that drive"):
        assert len(server.archive(restore).read()) > FILES * 3000
    for path in server.stored_files():
        flip_first_byte(path)
    download("every file changed", FILES)
    with timed("look for a file that isn't damaged"):
        page = call(server.ann, "GET", f"{restore}/files?damaged=false")
    assert page == {"items": [], "next": None}
    for path in server.stored_files():
        flip_first_byte(path)
    download("every file mended", 0)
    os.rename(f"{server.data}/contents", f"{server.data}/away")
    download("every file missing", FILES)
    os.rename(f"{server.data}/away", f"{server.data}/contents")
    with timed("pass it"):
        server.report(restore, 1, "passed")
    download("every file back", FILES)


def roomy_drive(server):
    """Downloads every file onto a drive that has room for its own list, under the longest serial."""
    serial = "S" * 64
    server.add_drive(serial, 10**9)
    restore = server.begin_restore()
    with timed("download a drive that has room for its own list"):
        archive = server.archive(restore).read()
    members = tarfile.open(fileobj=io.BytesIO(archive))
    own = members.extractfile(f"{serial}/drive-1.sha256").read()
    *lines, last = members.extractfile(f"{serial}.sha256").read().decode().splitlines(True)
    assert len(lines) == FILES and own.decode() == "".join(lines).replace(f"{serial}/", "")
    assert last == f"{hashlib.sha256(own).hexdigest()}  {serial}/drive-1.sha256\n"
    assert server.fetch_list(restore) == own


def split_drive(server):
    """Cuts every file in two on one drive, whose list then has the most lines."""
    server.add_drive("split", 10**10, block_size=512, max_file_size=2048)
    restore = server.begin_restore()

    def download(label, lines):
        with timed(f"download {label}"):
            server.archive(restore).read()
        assert server.fetch_list(restore).count(b"\n") == lines

    download("a drive that has every file in two parts", 3 * FILES)
    server.report(restore, 1, "passed")
    for path in server.stored_files()[::2]:
        flip_first_byte(path)
    download("it once it's verified, with half of the files changed", 2 * FILES)
    with timed("close the restore"):
        call(server.admin, "DELETE", restore)


def erasing(server):
    """Deletes the backup when only its last 1,000 copies can be removed, and then frees the rest."""
    def wait_until(left):
        deadline = time.time() + 300
        while len(server.stored_files()) > left:
            assert time.time() < deadline, "the backup wasn't erased"
            time.sleep(1)

    stuck = sorted(server.stored_files())[:-1000]
    for path in stuck:
        os.remove(path)
        os.makedirs(f"{path}/inside")
    with timed(f"erase the backup, but for {len(stuck)} copies that are stuck"):
        call(server.ann, "DELETE", f"/backups/{server.backup}")
        wait_until(len(stuck))
    with timed("free those, and erase them"):
        for path in stuck:
            os.rmdir(f"{path}/inside")
        wait_until(0)


def huge_file(server):
    """Sends a file of over 8 GiB whole and in parts. This scene begins with an empty backup."""
    with timed("upload a file of over 8 GiB"):
        uploaded = server.upload("huge", (MEBIBYTE for _ in range(HUGE_MEBIBYTES)))
    [stored] = server.stored_files()
    stocks = [("whole", 1, 10**12, 10**12), ("in parts", 3, 3 * 10**9, 10**9)]
    for label, drives, capacity, limit in stocks:
        for number in range(drives):
            server.add_drive(f"big{number}", capacity, max_file_size=limit)
        restore = server.request(first=[])
        route, digest = "/restores/" + restore["id"], hashlib.sha256()
        with timed(f"download it {label}"):
            for drive in restore["drives"]:
                reply = server.archive(route, drive["number"])
                archive = tarfile.open(fileobj=reply, mode="r|", bufsize=len(MEBIBYTE))
                for member in archive:
                    if member.name.endswith(("/huge", ".part")):
                        contents = archive.extractfile(member)
                        while chunk := contents.read(len(MEBIBYTE)):
                            digest.update(chunk)
                reply.read()
        assert digest.hexdigest() == uploaded["sha256"]

        flip_first_byte(stored)
        with timed(f"download it {label}, damaged"):
            for drive in restore["drives"]:
                reply = server.archive(route, drive["number"])
                while reply.read(len(MEBIBYTE)):
                    pass
        assert sum(drive["damaged"] for drive in call(server.ann, "GET", route)["drives"]) == 1
        flip_first_byte(stored)
        call(server.admin, "DELETE", route)


def main(program, *names):
    every = [
        many_drives, mixed_drives, shipping, full_drive, roomy_drive, split_drive, erasing, huge_file]
    by_name = {scene.__name__: scene for scene in every}
    scenes = [by_name[name] for name in names] or every
    with tempfile.TemporaryDirectory() as folder:
        uploaded, data = f"{folder}/uploaded", f"{folder}/data"
        if scenes != [huge_file]:
            with serving(program, uploaded):
                largest = sign_in(data)
                upload_largest_backup(largest)
        for scene in scenes:
            print(scene.__name__, flush=True)
            if scene is not huge_file:
                shutil.copytree(uploaded, data)
                os.sync()  # so that the scene doesn't wait for the copy to reach the disk
            with serving(program, data):
                scene(sign_in(data) if scene is huge_file else largest)
            shutil.rmtree(data)


main(*sys.argv[1:])
