"""Starts the built server and calls it, for the scripts in this folder."""
import http.client, json, os, subprocess, time, uuid

URL, PORT = os.environ["URL"], int(os.environ["PORT"])
PASSWORD = "red-dirt-and-spinifex"


class Client:
    def __init__(self):
        self.cookie = ""

    def request(self, method, path, body=None):
        headers = {
            "content-type": "application/json",
            "cookie": self.cookie,
            "idempotency-key": str(uuid.uuid4()),
            "origin": URL,
        }
        connection = http.client.HTTPConnection("127.0.0.1", PORT, 60)
        try:
            connection.request(method, path, body, headers)
            reply = connection.getresponse()
            self.cookie = reply.headers.get("set-cookie", self.cookie).split(";")[0]
            return reply.status, reply.read()
        finally:
            connection.close()

    def try_call(self, export, **arguments):
        return self.request("POST", f"/_calls/{export}", json.dumps(arguments))

    def call(self, export, **arguments):
        status, body = self.try_call(export, **arguments)
        assert status == 200, (export, status, body)
        return json.loads(body)

    def try_to_vote(self, question_id, choice):
        revision = self.call("questions/one", id=question_id)["mine"]["revision"]
        return self.try_call("voting/cast", question_id=question_id, choice=choice, replacing=revision)

    def sign_in(self, name):
        self.call("account/sign_in", email=f"{name}@example.com", password=PASSWORD)
        return self


def wait_for(what, attempt):
    for _ in range(1200):
        try:
            if found := attempt():
                return found
        except OSError:
            pass
        time.sleep(0.1)
    raise SystemExit(f"gave up waiting for {what}")


def with_server(folder, scene, **more_settings):
    """Starts the server, runs `scene` as the admin, and then kills it without warning."""
    settings = {"ADMIN_EMAIL": "admin@example.com", "ADMIN_PASSWORD": PASSWORD, "DATA": f"{folder}/data", "SMTP": "log"}
    with open(f"{folder}/log", "w") as log:
        server = subprocess.Popen([os.environ["PROGRAM"]], env=os.environ | settings | more_settings, stdout=log, stderr=log)
    try:
        wait_for("the server", lambda: Client().request("GET", "/healthz")[0] == 200)
        return scene(Client().sign_in("admin"))
    finally:
        server.kill()
        server.wait()
