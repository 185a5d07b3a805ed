"""Starts the built server for the scripts in this folder, and sends it requests."""
import http.client, json, os, subprocess

OWNER = {"name": "owner", "password": "a long password"}


class Server:
    """Requests are sent with `token`, which stays the same through a restart."""

    def __init__(self):
        self.process = None
        self.token = ""

    def __enter__(self):
        return self

    def __exit__(self, *_):
        self.kill()

    def start(self, owner=OWNER, **settings):
        """Kills the server if it's running, and starts it on the same data."""
        self.kill()
        env = dict(
            os.environ, OWNER_NAME=owner["name"], OWNER_PASSWORD=owner["password"], **settings)
        self.process = subprocess.Popen(
            [env["PROGRAM"]], env=env, stdout=subprocess.PIPE, stderr=open("server.log", "a"))
        assert self.process.stdout.readline(), "the server didn't start"
        self.connection = http.client.HTTPConnection("127.0.0.1", int(env["PORT"]), timeout=60)

    def kill(self):
        if self.process:
            self.process.kill()
            self.process.wait()

    def request(self, method, path, body=None):
        """Returns the reply's status and its JSON."""
        headers = {"content-type": "application/json"}
        if self.token:
            headers["authorization"] = f"Bearer {self.token}"
        self.connection.request(method, path, None if body is None else json.dumps(body), headers)
        response = self.connection.getresponse()
        text = response.read()
        return response.status, json.loads(text) if text else None

    def send(self, method, path, body=None, status=200):
        """Returns the JSON of a reply that has to have this status."""
        found, reply = self.request(method, path, body)
        assert found == status, (method, path, found, reply)
        return reply

    def log_in(self, account):
        reply = self.send("POST", "/login", account)
        self.token = reply["token"]
        return reply
