#!/usr/bin/env python3
"""Fills, plans and puts off firings from a large school's end of term in the built program, and
checks the printed sheets against the kiln with arithmetic of its own."""
import datetime, fcntl, json, os, pty, random, re, select, struct, subprocess, termios, time

PROGRAM = os.environ["PROGRAM"]
KILN = dict(height=680, shelf_width=520, shelf_depth=460, shelf_thickness=15, post_width=25,
            posts=[50, 75, 100, 125, 150, 200, 250, 300], headroom=15, gap=10,
            firing_days=2, glazing_days=2)
POTS = [(120, 90, 95), (160, 160, 70), (220, 220, 25), (120, 120, 260), (200, 140, 150), (80, 80, 10)]
TEST_TILES = [(30, 25, 12), (15, 15, 15)]


def write_plan(folder, shapes, piece_count, firing_count, due="2027-03-19"):
    pieces = {}
    for number in range(1, piece_count + 1):
        width, depth, height = (round(side * random.uniform(0.8, 1.2)) for side in random.choice(shapes))
        pieces[number] = dict(
            name="Pot", student=f"Student{number % 200}", width=width, depth=depth, height=height,
            bisque=dict(low=950, high=1060), clay_limit=1280, glaze=dict(low=1220, high=1260),
            handed_in=f"2026-12-{random.randint(1, 31):02}", due=due)
    dates = (datetime.date(2027, 1, 11) + datetime.timedelta(2 * n) for n in range(firing_count))
    firings = [[n + 1, dict(kind="bisque", temperature=1000, date=str(date))] for n, date in enumerate(dates)]
    os.mkdir(folder)
    with open(f"{folder}/plan.json", "w") as file:
        json.dump(dict(kiln=KILN, firings=firings, pieces=[[n, dict(piece=p)] for n, p in pieces.items()]), file)
    return pieces


def type_into_planner(folder, keys):
    ours, theirs = pty.openpty()
    fcntl.ioctl(theirs, termios.TIOCSWINSZ, struct.pack("HHHH", 40, 120, 0, 0))
    planner = subprocess.Popen([PROGRAM, folder], stdin=theirs, stdout=theirs, stderr=theirs,
                               env=dict(os.environ, TERM="xterm-256color"))
    output, deadline = b"", time.time() + 120
    try:
        while planner.poll() is None:
            assert time.time() < deadline, "the planner didn't finish"
            if select.select([ours], [], [], 0.05)[0]:
                output += os.read(ours, 1 << 16)
            if keys and b"Kiln Shelf Planner" in output:
                keys = keys[os.write(ours, keys):]
    finally:
        planner.kill()
    assert planner.returncode == 0 and b"panic" not in output, output[-2000:]


def printed(folder, *options):
    return subprocess.run([PROGRAM, folder, *options], check=True, capture_output=True).stdout.decode()


def mm(centimeters):
    return round(float(centimeters) * 10)


def check_sheet(sheet, pieces):
    """Returns the numbers of the pieces on the sheet."""
    numbers, used = [], 0
    for shelf in sheet.split("\nSHELF ")[1:]:
        post = re.match(r"\d+, with (\S+) cm posts", shelf)
        used += KILN["shelf_thickness"]
        room = mm(post[1]) if post else KILN["height"] - used
        used += room
        margin = KILN["post_width"] + KILN["gap"] if post else 0
        boxes = []
        for number, *sizes in re.findall(r"#(\d+) Pot +\S+ +(\S+) x (\S+) x (\S+) +(\S+) +(\S+)", shelf):
            across, deep, height, x, y = map(mm, sizes)
            piece = pieces[int(number)]
            assert sorted([across, deep]) == sorted([piece["width"], piece["depth"]])
            assert height == piece["height"] and height + KILN["headroom"] <= room
            assert margin <= x <= KILN["shelf_width"] - margin - across and y + deep <= KILN["shelf_depth"]
            box = (x, y, x + across + KILN["gap"], y + deep + KILN["gap"])
            assert not any(box[0] < b[2] and b[0] < box[2] and box[1] < b[3] and b[1] < box[3] for b in boxes)
            boxes.append(box)
            numbers.append(int(number))
    assert used == KILN["height"]
    return numbers


def fill_and_check(folder, shapes, piece_count, firing_count):
    pieces = write_plan(folder, shapes, piece_count, firing_count)
    started = time.time()
    # Fill each firing, fold it and go down. Then open the students, and a waiting piece's moves.
    type_into_planner(folder, b"f\x1b[D\x1b[B" * firing_count + b"s\r\x1b[Fm\rq")
    print(f"{folder}: {firing_count} firings filled from {piece_count} pieces in {time.time() - started:.1f} s")

    loaded = [n for firing in range(1, firing_count + 1)
              for n in check_sheet(printed(folder, "--sheet", str(firing)), pieces)]
    assert len(loaded) == len(set(loaded)) >= 25 * firing_count
    assert printed(folder, "--students").count("Bisque: firing") == len(loaded)


def plan_and_check(folder, piece_count):
    pieces = write_plan(folder, POTS, piece_count, 0)
    started = time.time()
    # Open on weekdays only. Then plan the longest period that there is, and accept it.
    type_into_planner(folder, b"k" + b"\t" * 10 + b"\x15Mon Tue Wed Thu Fri\r"
                      + b"n\t\x15+366\r\rq")
    seconds = time.time() - started

    firings = saved_plan(folder)["firings"]
    print(f"{folder}: {len(firings)} firings planned for {piece_count} pieces in {seconds:.1f} s")
    loaded = dict(bisque=[], glaze=[])
    for number, firing in firings:
        assert datetime.date.fromisoformat(firing["date"]).weekday() < 5
        loaded[firing["kind"]] += check_sheet(printed(folder, "--sheet", str(number)), pieces)
    assert sorted(loaded["bisque"]) == sorted(loaded["glaze"]) == sorted(pieces)
    assert not re.search("out on (Sat|Sun)", printed(folder, "--students"))


def saved_plan(folder):
    with open(f"{folder}/plan.json") as file:
        return json.load(file)


def put_off_and_check(folder, presses):
    before = saved_plan(folder)
    started = time.time()
    # The selection starts on the first firing, and the others follow it back to back.
    type_into_planner(folder, b">" * presses + b"q")
    seconds = time.time() - started

    after = saved_plan(folder)
    print(f"{folder}: {len(after['firings'])} firings put off {presses} times in {seconds:.1f} s")
    assert after["pieces"] == before["pieces"] and len(after["firings"]) == len(before["firings"])
    for (_, was), (_, now) in zip(before["firings"], after["firings"]):
        assert now["date"] > was["date"] and now == dict(was, date=now["date"])
        assert datetime.date.fromisoformat(now["date"]).weekday() < 5
    dates = [firing["date"] for _, firing in after["firings"]]
    assert dates == sorted(dates)


def browse_and_check(folder, piece_count, days):
    # The kiln is full until the work is due, so each piece that's left is tried in every firing.
    write_plan(folder, POTS, piece_count, 0, due=str(datetime.date.today() + datetime.timedelta(days)))
    type_into_planner(folder, b"n\t\x15+%d\r\rq" % days)
    keys = [b"\x1b[F"] + [b"\x1b[A"] * 200 + [b"s", b"S", b"t", b"u", b"\r", b"q"]
    started = time.time()
    type_into_planner(folder, b"".join(keys))
    seconds = time.time() - started

    print(f"{folder}: {len(keys)} keys among the late work of {piece_count} pieces in {seconds:.1f} s")
    assert seconds < 0.05 * len(keys)
    raw = [piece for piece in printed(folder, "--students").split("#") if "Bisque: waiting" in piece]
    assert len(raw) > piece_count / 2 and all("(LATE)" in piece for piece in raw)


random.seed(1)
fill_and_check("pots", POTS, 2000, 30)
fill_and_check("tiles", TEST_TILES, 2000, 1)
plan_and_check("term", 200)
plan_and_check("year", 2000)
put_off_and_check("year", 20)
browse_and_check("overbooked", 2000, 80)
