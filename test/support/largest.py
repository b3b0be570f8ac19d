"""Books 60 jobs on a year of one contractor's days, shortens the last and delays the first.

Each job waits for every one before it. It then restarts the server, records 30 days of work on
each job. A second build shares those jobs among 30 contractors, and one is asked for the days that
would help. It prints how long the slowest call of each kind took.
"""
import datetime, http.cookiejar, json, os, re, socket, subprocess, sys, tempfile, time
import urllib.request, uuid

JOBS, LENGTH, CREW = 60, 5, 30
EMAIL, PASSWORD = "ann@example.com", "a-long-password"

with socket.socket() as probe:
    probe.bind(("127.0.0.1", 0))
    PORT = probe.getsockname()[1]

SITE = f"http://127.0.0.1:{PORT}"
slowest = {}


def new_browser():
    cookies = urllib.request.HTTPCookieProcessor(http.cookiejar.CookieJar())
    return urllib.request.build_opener(urllib.request.ProxyHandler({}), cookies)


browser = new_browser()


def call(name, browser=browser, /, **arguments):
    request = urllib.request.Request(f"{SITE}/_calls/{name}", json.dumps(arguments).encode())
    request.add_header("Content-Type", "application/json")
    request.add_header("Idempotency-Key", str(uuid.uuid4()))
    request.add_header("Origin", SITE)
    began = time.monotonic()
    with browser.open(request, timeout=30) as reply:
        body = reply.read()
    slowest[name] = max(slowest.get(name, 0), time.monotonic() - began)
    return json.loads(body or "null")


def start_server(folder):
    settings = {"PORT": str(PORT), "DATA": folder, "ADMIN_EMAIL": EMAIL, "ADMIN_PASSWORD": PASSWORD}
    with open(f"{folder}.log", "w") as log:
        server = subprocess.Popen(
            [sys.argv[1]], env=os.environ | settings | {"SMTP": "log"}, stdout=log, stderr=log
        )
    for _ in range(300):
        try:
            browser.open(f"{SITE}/healthz", timeout=1).close()
            return server
        except OSError:
            time.sleep(0.1)
    server.kill()
    sys.exit("the server didn't start")


def book_everything(build_id, first_day):
    details = {"name": "Ann", "trade": "Everything", "email": EMAIL}
    ann = call("crew/invite", build_id=build_id, details=details)
    days = list(range(first_day, first_day + 360))
    call("free_days/set", build_id=build_id, contractor_id=ann, chosen=days, is_free=True)
    links = []
    for number in range(JOBS):
        title = f"Job {number}"
        details = {"title": title, "contractor_id": ann, "length": LENGTH, "links": links}
        job_id = call("jobs/add", build_id=build_id, details=details)
        proposal = {"job_id": job_id, "title": title, "days": days[number * LENGTH:][:LENGTH]}
        call("bookings/accept", build_id=build_id, seen=proposal)
        links.append({"job_id": job_id})


def shorten_last_job(build_id):
    job = call("schedule/get", build_id=build_id)["jobs"][-1]
    details = job["details"] | {"length": LENGTH - 1}
    released = call("jobs/released_by", build_id=build_id, id=job["id"], details=details)
    assert released == job["days"][-1:], released
    change = {"was": job["details"], "now": details}
    call("jobs/update", build_id=build_id, id=job["id"], shown=released, change=change)


def delay_and_release(build_id, first_day):
    jobs = call("schedule/get", build_id=build_id)["jobs"]
    setback = {"late_start": first_day + 7}
    call("delays/record", build_id=build_id, seen=jobs[0]["dates"], setback=setback, reason="")
    for job in jobs:
        call("bookings/release", build_id=build_id, seen=job["dates"])


def record_everything(build_id, first_day):
    """Each job is worked on the same 30 days, which go back almost a year."""
    days = list(range(first_day - 360, first_day - 2, 12))
    for number, job in enumerate(call("schedule/get", build_id=build_id)["jobs"]):
        asked = {"build_id": build_id, "job_id": job["id"]}
        asked["record"] = {"days": days, "is_finished": number < JOBS // 2}
        effect = call("records/preview", **asked)["shown"]
        call("records/save", **asked, replaced=[], shown=effect["lost"])
    build = call("schedule/get", build_id=build_id)
    assert [job["days"] for job in build["jobs"]] == [days] * JOBS
    assert build["finish"] == effect["finish"] == days[-1], build["finish"]


def mailed_code(log, email):
    for _ in range(300):
        with open(log) as printed:
            if found := re.search(rf'to "{email}".*\n.*mail: +(\S+)\n', printed.read()):
                return found[1]
        time.sleep(0.1)
    sys.exit(f"{email} got no code")


def hire(build_id, name, log):
    email, phone = f"{name}@example.com", new_browser()
    joining = {"name": name, "email": email, "password": PASSWORD}
    call("account/join", phone, **joining, code=None)
    call("account/join", phone, **joining, code=mailed_code(log, email))
    details = {"name": name, "trade": "Anything", "email": email}
    contractor_id = call("crew/invite", build_id=build_id, details=details)
    call("crew/answer", phone, build_id=build_id, joins=True)
    return phone, contractor_id


def ask_for_days(first_day, log):
    """Everyone is free all year, except that the last job's contractor is away just after it."""
    build_id = call("builds/create", zone="UTC", name="Estate")
    crew = [hire(build_id, f"worker{number}", log) for number in range(CREW)]
    days, end = list(range(first_day, first_day + 360)), JOBS * LENGTH
    for number, (phone, contractor_id) in enumerate(crew):
        offer = {"build_id": build_id, "contractor_id": contractor_id, "is_free": True}
        chosen = days[:end] + days[end + 30 :] if number == CREW - 1 else days
        call("free_days/set", phone, **offer, chosen=chosen)
    links = []
    for number in range(JOBS):
        title, (phone, contractor_id) = f"Job {number}", crew[number % CREW]
        details = {"title": title, "contractor_id": contractor_id, "length": LENGTH, "links": links}
        job_id = call("jobs/add", build_id=build_id, details=details)
        proposal = {"job_id": job_id, "title": title, "days": days[number * LENGTH :][:LENGTH]}
        call("bookings/accept", phone, build_id=build_id, seen=proposal)
        links.append({"job_id": job_id})

    seen = call("schedule/get", build_id=build_id)["jobs"][0]["dates"]
    setback = {"late_start": first_day + 7}
    tried = call("delays/preview", build_id=build_id, job_id=seen["job_id"], setback=setback)
    call("delays/record", build_id=build_id, seen=seen, setback=setback, reason="")
    spread = call("schedule/get", build_id=build_id)["ripple"]
    favor = spread["favor"]
    assert favor == tried["shown"]["ripple"]["favor"] and not spread["must_ask"], spread
    shown = [call("schedule/get", it, build_id=build_id)["ripple"].get("favor") for it, _ in crew]
    assert shown == [None] * (CREW - 1) + [favor] and len(favor["days"]) == LENGTH, shown
    call("free_days/set", crew[-1][0], **offer, chosen=favor["days"])
    assert call("schedule/get", build_id=build_id)["finish"] == favor["finish"]


with tempfile.TemporaryDirectory() as folder:
    today = datetime.datetime.now(datetime.timezone.utc).date()
    first_day = (today - datetime.date(1970, 1, 1)).days + 2
    server = start_server(f"{folder}/data")
    try:
        call("account/sign_in", email=EMAIL, password=PASSWORD)
        build_id = call("builds/create", zone="UTC", name="Manor")
        book_everything(build_id, first_day)
        shorten_last_job(build_id)
        delay_and_release(build_id, first_day)
        server.kill()
        server.wait()
        server = start_server(f"{folder}/data")
        build = call("schedule/get", build_id=build_id)
        record_everything(build_id, first_day)
        ask_for_days(first_day, f"{folder}/data.log")
    finally:
        server.kill()
        server.wait()

assert build["finish"] == first_day + 7 + JOBS * LENGTH - 2, build["finish"]
assert [shift["slip"] for shift in build["ripple"]["shifts"]] == [7] * JOBS
for name, seconds in slowest.items():
    print(f"{name}: {seconds * 1000:.0f} ms")
