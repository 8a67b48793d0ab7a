"""Starts the built server, and calls it as the page does, for the scripts beside this file."""
import json, os, re, subprocess, time, urllib.error, urllib.request, uuid

URL, PASSWORD = os.environ["URL"], "a-long-password"
MAX_SECONDS = 10
slowest = {}


def call(client, name, /, **arguments):
    headers = {"content-type": "application/json", "origin": URL, "idempotency-key": uuid.uuid4().hex}
    request = urllib.request.Request(f"{URL}/_calls/{name}", json.dumps(arguments).encode(), headers)
    began = time.monotonic()
    try:
        body = client.open(request, timeout=MAX_SECONDS).read()
    except urllib.error.HTTPError as error:
        raise SystemExit(f"{name} got {error.code}: {error.read().decode()}")
    slowest[name] = max(slowest.get(name, 0), time.monotonic() - began)
    return json.loads(body or "null")


def new_client():
    return urllib.request.build_opener(urllib.request.ProxyHandler({}), urllib.request.HTTPCookieProcessor())


def signed_in(email):
    client = new_client()
    call(client, "account/sign_in", email=email, password=PASSWORD)
    return client


def eventually(attempt):
    for _ in range(3000):
        try:
            return attempt()
        except (OSError, IndexError):
            time.sleep(0.01)
    return attempt()


def hire(manager, number):
    email = f"p{number}@example.com"
    call(manager, "people/invite", name=f"Person {number}", email=email, role="employee")
    code = eventually(lambda: re.findall(r"reset#(\w+)\W", open("server.log").read())[number])
    call(new_client(), "reset/set_password", code=code, password=PASSWORD)
    return signed_in(email)


def hire_all(count):
    """Returns the manager's client, and the client and the id of each new employee."""
    eventually(lambda: new_client().open(f"{URL}/healthz"))
    manager = signed_in("admin@example.com")
    staff = [hire(manager, number) for number in range(count)]
    by_name = {person["name"]: person["id"] for person in call(manager, "duties/roster")["people"]}
    return manager, staff, [by_name[f"Person {number}"] for number in range(count)]


def run(play):
    """Plays a story against a new server, and prints the slowest call of each kind."""
    settings = {"ADMIN_EMAIL": "admin@example.com", "ADMIN_PASSWORD": PASSWORD, "SMTP": "log"}
    with open("server.log", "w") as log:
        server = subprocess.Popen([os.environ["PROGRAM"]], env=os.environ | settings, stdout=log, stderr=log)
        try:
            play()
        finally:
            server.kill()
            server.wait()
            for name, seconds in sorted(slowest.items()):
                print(f"{seconds * 1000:6.0f} ms  {name}")
