#!/usr/bin/env python3
"""Imports as many villages as the Philippines has into the built server, and restarts it.

It then narrows the commonest name to one place, checking each step against a plain count, and looks
that name up after lead-ins. Last, it corrects one province's places by a file, and then as many as
the largest file has room for.
"""
import collections, csv, http.cookiejar, io, json, os, random, subprocess, time, urllib.error, urllib.request, uuid

URL = os.environ["URL"]
ADMIN = {"email": "admin@example.com", "password": "a-long-password"}
PROVINCES = ["Abra", "Aklan", "Albay", "Bohol", "Capiz", "Cebu", "Iloilo", "Leyte", "Rizal", "Sulu"]
VILLAGES, OFFICES, ROWS_PER_FILE = 42_000, 1_000, 14_000
SMALL_PROVINCE, ITS_VILLAGES = "Biliran", 2_000

Village = collections.namedtuple("Village", "name town province office")
browser = urllib.request.build_opener(urllib.request.HTTPCookieProcessor(http.cookiejar.CookieJar()))


class Refused(Exception):
    pass


def post(path, body, content_type):
    headers = {"Content-Type": content_type, "Origin": URL, "Idempotency-Key": str(uuid.uuid4())}
    try:
        with browser.open(urllib.request.Request(f"{URL}/_calls/{path}", body, headers)) as reply:
            return json.load(reply)
    except urllib.error.HTTPError as refusal:
        raise Refused(f"{path}: {refusal.code} {refusal.read()}")


def call(path, **arguments):
    return post(path, json.dumps(arguments).encode(), "application/json")


def import_rows(rows):
    sheet = "name,town,province,office\n" + "\n".join(",".join(row) for row in rows)
    body = (
        '--part\r\nContent-Disposition: form-data; name="arguments"\r\n\r\n{"file": 1}\r\n'
        '--part\r\nContent-Disposition: form-data; name="file"; filename="places.csv"\r\n'
        f"Content-Type: text/csv\r\n\r\n{sheet}\r\n--part--\r\n"
    )
    return post("importing/from_file", body.encode(), "multipart/form-data; boundary=part")


def timed(label, work):
    start = time.monotonic()
    result = work()
    print(f"{label}: {(time.monotonic() - start) * 1000:.0f} ms")
    return result


def start_server():
    settings = {"ADMIN_EMAIL": ADMIN["email"], "ADMIN_PASSWORD": ADMIN["password"], "DATA": "data"}
    server = subprocess.Popen([os.environ["PROGRAM"]], env=os.environ | settings, stderr=subprocess.DEVNULL)
    for _ in range(600):
        try:
            urllib.request.urlopen(f"{URL}/healthz").close()
            return server
        except OSError:
            time.sleep(0.1)
    server.kill()
    raise SystemExit("the server didn't start")


def made_up_villages():
    """Each town has 28 villages, of which two are a Poblacion."""
    rng = random.Random(1)
    word = lambda: "".join(rng.choice("bdgklmnpst") + rng.choice("aiou") for _ in range(5))
    towns = [word() for _ in range(VILLAGES // 28)]
    return [
        Village(
            ["Poblacion Norte", "Poblacion Sur"][at] if at < 2 else word(),
            town,
            SMALL_PROVINCE if number * 28 + at < ITS_VILLAGES else PROVINCES[number % len(PROVINCES)],
            f"Office {number % OFFICES}",
        )
        for number, town in enumerate(towns)
        for at in range(28)
    ]


def fill(villages):
    call("account/sign_in", **ADMIN)
    for number in range(OFFICES):
        call("offices/add", office={"name": f"Office {number}", "address": "Rizal Street"})
    for start in range(0, len(villages), ROWS_PER_FILE):
        rows = villages[start : start + ROWS_PER_FILE]
        imported = timed("import", lambda: import_rows(rows))
        assert imported == {"added": len(rows), "skipped": 0, "rows_to_check": []}


def narrow(villages):
    left = [village for village in villages if village.name.startswith("Poblacion")]
    meant, answers = left[-1], []
    columns = {"town": "town", "province": "province", "full_name": "name"}
    while True:
        lookup = timed(f"{len(left)} left", lambda: call("lookup/find", said="Pob.", answers=answers))
        assert len(lookup["places"]) == len(left) and ("found" in lookup) == (len(left) == 1)
        if len(left) == 1:
            assert lookup["found"]["payout"]["at"]["name"] == meant.office
            return

        largest = lambda column: max(collections.Counter(getattr(it, column) for it in left).values())
        best = lookup["questions"][0]
        assert best["worst_case"] == min(largest(column) for column in columns.values())
        column = columns[best["detail"]]
        answers.append({"detail": best["detail"], "value": getattr(meant, column)})
        left = [village for village in left if getattr(village, column) == getattr(meant, column)]


def pass_over(_):
    alone = call("lookup/find", said="Pob.", answers=[])
    longest = ("taga Zone 4, Pob., " + "x " * 100)[:200]
    for said in ["taga Zone 4, Pob.", longest]:
        lookup = timed("lead-in", lambda: call("lookup/find", said=said, answers=[]))
        assert lookup == alone | {"said": said, "passed_over": "taga Zone 4"}
    for lead_in in ["taga ", "Prk1 ", "Prk1,"]:
        for count in [39, 20]:
            said = (lead_in * count + "Pob.," + "x " * 100)[:200]
            lookup = timed(f"{count} lead-ins", lambda: call("lookup/find", said=said, answers=[]))
            assert lookup == alone | {"said": said, "passed_over": (lead_in * count)[:-1]}
            assert timed("their suggestions", lambda: call("suggestions/list", typed=said))
            assert timed("their respellings", lambda: call("suggestions/respellings", said=said))
    nothing = ("taga Zone 4 " + "x " * 100)[:200]
    assert timed("no match", lambda: call("lookup/find", said=nothing, answers=[]))["matched"] == 0
    assert timed("no suggestion", lambda: call("suggestions/list", typed=nothing)) == []
    assert timed("misspelled lead-in", lambda: call("suggestions/list", typed="taga Zone 4 Publacion"))


def browse(villages):
    assert timed("directory", lambda: call("directory/list", query={}))["total"] == len(villages)
    name = villages[5].name
    assert timed("misspelling", lambda: call("suggestions/list", typed="x" + name[1:]))
    assert len(timed("two letters", lambda: call("suggestions/list", typed="ba"))) == 8
    assert len(timed("cut short", lambda: call("suggestions/respellings", said="ba"))) == 8
    meant = timed("did they mean", lambda: call("suggestions/respellings", said="Poblasyon"))
    assert meant == [{"name": "Poblacion", "places": 3000}]
    entry = {"name": "Poblacion Norte", "town": "Palo", "province": "leyte"}
    assert timed("namesakes", lambda: call("look_alikes/preview", id="", entry=entry))["alike"] == []


def download(province):
    text = call("spreadsheet/download", query={"filter": f"province:{province.lower()}"})
    return list(csv.DictReader(io.StringIO(text.removeprefix("\ufeff"))))


def download_all():
    return [row for province in [SMALL_PROVINCE] + PROVINCES for row in download(province)]


def give_office(rows, columns, office):
    """Returns the seconds that the slower of the preview and the confirmation took."""
    file = io.StringIO()
    writer = csv.DictWriter(file, columns, extrasaction="ignore")
    writer.writeheader()
    writer.writerows(row | {"office": office} for row in rows)
    sent = {"file": file.getvalue(), "ticks": []}
    print(f"{len(rows)} rows in {len(sent['file'])} bytes")
    start = time.monotonic()
    preview = timed("preview", lambda: call("spreadsheet/preview", **sent))
    between = time.monotonic()
    changed = timed("confirm", lambda: call("spreadsheet/confirm", **sent, shown=preview["fingerprint"], note=""))
    assert changed == len(preview["rows"]) == len(rows)
    return max(between - start, time.monotonic() - between)


def correct_a_province(villages):
    try:
        timed("refused download", lambda: call("spreadsheet/download", query={}))
        raise SystemExit("everything was downloaded")
    except Refused as refusal:
        assert "narrower filters" in str(refusal)

    call("offices/add", office={"name": "Naval", "address": "Rizal Street"})
    rows = timed("download", lambda: download(SMALL_PROVINCE))
    assert len(rows) == ITS_VILLAGES and give_office(rows, list(rows[0]), "Naval") < 10
    now = [Village(*(row[column] for column in Village._fields)) for row in download_all()]
    moved = [village._replace(office="Naval") for village in villages[:ITS_VILLAGES]]
    assert sorted(now) == sorted(moved + villages[ITS_VILLAGES:])


def correct_the_most(_):
    call("offices/add", office={"name": "X", "address": "Rizal Street"})
    rows = download_all()
    room = (2_000_000 - len("ref,office\r\n")) // len(rows[0]["ref"] + ",X\r\n")
    give_office(rows[:room], ["ref", "office"], "X")


villages = made_up_villages()
for steps in [[fill], [narrow, pass_over, browse, correct_a_province, correct_the_most]]:
    server = timed("start", start_server)
    try:
        for step in steps:
            step(villages)
    finally:
        server.kill()
        server.wait()
