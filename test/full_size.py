#!/usr/bin/env python3
"""Fills the built server with about two years of a large project, and times each screen's query."""
import datetime
import http.client
import json
import os
import random
import re
import subprocess
import time
import uuid

VILLAGES, TOPICS, QUESTIONS_PER_TOPIC, UNSORTED = 100, 400, 10, 300
BACKLOG = 3000
NAMESAKES = 500
LONG_CARD, ATTEMPTS = 1500, 2000
LONGEST_REASON = "r" * 1000
SLOWEST_SECONDS = 2
WORDS = """goats termites acacia moringa baobab millet nursery seedlings water manure pits thorns
    pruning leaves yellow roots wind rain seeds shade firewood grafting soil stones""".split()

PORT = int(os.environ["PORT"])
TODAY = datetime.datetime.now(datetime.timezone.utc).date()


class Client:
    def __init__(self):
        self.cookie = ""

    def call(self, export, is_refused=False, **arguments):
        connection = http.client.HTTPConnection("127.0.0.1", PORT, timeout=30)
        connection.request("POST", f"/_calls/{export}", json.dumps(arguments), {
            "Content-Type": "application/json",
            "Cookie": self.cookie,
            "Idempotency-Key": str(uuid.uuid4()),
            "Origin": f"http://127.0.0.1:{PORT}",
        })
        reply = connection.getresponse()
        body = reply.read()
        connection.close()
        assert reply.status == 400 if is_refused else reply.status < 300, (export, reply.status, body)
        self.cookie = reply.getheader("Set-Cookie", self.cookie).split(";")[0]
        return json.loads(body or "null")


def signed_in(name):
    client = Client()
    client.call("account/sign_in", email=f"{name}@example.com", password="a-password")
    return client


def wait_for_log(pattern, count=1):
    for _ in range(300):
        with open("server.log") as log:
            found = re.findall(pattern, log.read())
        if len(found) >= count:
            return found[count - 1]
        time.sleep(0.1)
    raise TimeoutError(f"the server's log has no {pattern}")


def invite_team(coordinator):
    for count, role in enumerate(["agent", "agronomist"], 1):
        coordinator.call("people/invite", name=role, email=f"{role}@example.com", role=role)
        code = wait_for_log(r"/reset#([\w-]+)", count)
        Client().call("reset/set_password", code=code, password="a-password")
    return signed_in("agent"), signed_in("agronomist")


def add_villages(coordinator):
    agent_id = coordinator.call("villages/agents")[0]["id"]
    for number in range(VILLAGES):
        details = {"name": f"Village {number}", "district": "Liptako", "language": "Fulfulde"}
        village_id = coordinator.call("villages/add", details=details)
        coordinator.call("villages/assign", village_id=village_id, agent_id=agent_id)
        yield village_id


def sentence(length):
    return " ".join(random.choices(WORDS, k=length))


def ask(agent, village_id):
    asked_on = TODAY - datetime.timedelta(days=random.randrange(1, 300))
    asking = {"village_id": village_id, "text": sentence(8), "asked_on": str(asked_on)}
    return agent.call("questions/ask", asking=asking)


def add_answered_topic(agent, agronomist, villages):
    title = sentence(4)
    ids = [ask(agent, village) for village in random.sample(villages, QUESTIONS_PER_TOPIC)]
    topic_id = agronomist.call("grouping/start_topic", question_ids=ids, title=title)
    change = {"was": {"title": title}, "now": {"title": title, "text": sentence(120)}}
    agronomist.call("answers/write", topic_id=topic_id, change=change)


def tell_all_but_three(agent, village_id):
    visit = agent.call("visits/plan", village_id=village_id)
    for delivery in visit["deliveries"][3:]:
        report = {"told_on": visit["today"], "version": 1}
        marked = {id: "heard" for id in delivery["errand"]["question_ids"]}
        agent.call("tellings/tell", seen=delivery["errand"], report=report, marked=marked)


def timed(client, export, **arguments):
    start = time.monotonic()
    result = client.call(export, **arguments)
    seconds = time.monotonic() - start
    print(f"{export}: {seconds * 1000:.0f} ms")
    assert seconds < SLOWEST_SECONDS
    return result


def send_back_a_long_card(agent, agronomist, village_id):
    """The card is about as long as one request can give the longest reasons for."""
    ids = [ask(agent, village_id) for _ in range(LONG_CARD)]
    topic_id = agronomist.call("grouping/start_topic", question_ids=ids, title="Long")
    change = {"was": {"title": "Long"}, "now": {"title": "Long", "text": "Use thorns."}}
    agronomist.call("answers/write", topic_id=topic_id, change=change)
    attempt = {"village_id": village_id, "topic_id": topic_id, "tried_on": str(TODAY), "reason": LONGEST_REASON}
    for _ in range(ATTEMPTS):
        agent.call("attempts/record", **attempt)
    timed(agent, "attempts/undo", id=timed(agent, "attempts/record", **attempt))
    assert len(timed(agent, "history/attempts_at", village_id=village_id)) == ATTEMPTS
    visit = timed(agent, "visits/plan", village_id=village_id)
    card = next(it for it in visit["deliveries"] if it["topic_id"] == topic_id)
    assert card["attempts"]["count"] == ATTEMPTS

    telling = {"seen": card["errand"], "report": {"told_on": visit["today"], "version": 1}}
    misfits = {id: {"did_not_fit": LONGEST_REASON} for id in ids}
    for marked in [{id: "heard" for id in ids}, misfits]:
        timed(agent, "tellings/undo", id=timed(agent, "tellings/tell", **telling, marked=marked))
    timed(agent, "tellings/tell", **telling, marked=misfits)
    too_late = timed(agent, "tellings/tell", **telling, marked=misfits, is_refused=True)
    assert too_late["message"] == "agent has already recorded this as told."
    assert len(timed(agent, "topics/get", id=topic_id)["standings"][0]["sent_back"]) == LONG_CARD
    assert len(timed(agronomist, "inbox/get")["to_group"]) == BACKLOG + LONG_CARD
    timed(agent, "visits/plan", village_id=village_id)
    timed(agent, "history/of_village", village_id=village_id)
    timed(agent, "waits/overview")
    change = {"was": change["now"], "now": {"title": "Long", "text": "Use wire."}}
    agronomist.call("answers/write", topic_id=topic_id, change=change, revision="rewording")
    timed(agronomist, "grouping/add_to_topic", question_ids=ids, topic_id=topic_id)
    other_id = next(it["topic_id"] for it in visit["deliveries"] if it["topic_id"] != topic_id)
    agronomist.call("grouping/move_all", from_id=topic_id, to_id=other_id)
    too_late = timed(agent, "attempts/record", **attempt, card_ids=ids, is_refused=True)
    assert too_late["message"] == f"{LONG_CARD} questions have left the topic, and haven't been heard."


def move_the_backlog(agronomist):
    waiting = [row["question"] for row in agronomist.call("inbox/get")["to_group"]]
    ids = [question["id"] for question in waiting]
    from_id = agronomist.call("grouping/start_topic", question_ids=ids, title="Everything")
    asked = " ".join(question["text"] for question in waiting)
    to_id = timed(agronomist, "suggestions/for_text", text=asked, except_id=from_id)[0]["id"]
    assert timed(agronomist, "grouping/move_all", from_id=from_id, to_id=to_id) == BACKLOG
    timed(agronomist, "topics/get", id=to_id)


def run():
    wait_for_log("listening")
    coordinator = signed_in("admin")
    agent, agronomist = invite_team(coordinator)
    villages = list(add_villages(coordinator))
    for _ in range(TOPICS):
        add_answered_topic(agent, agronomist, villages)
    for _ in range(UNSORTED):
        ask(agent, random.choice(villages))
    for village_id in villages:
        tell_all_but_three(agent, village_id)

    overview = timed(coordinator, "waits/overview")
    assert overview["heard_count"] == TOPICS * QUESTIONS_PER_TOPIC - 3 * VILLAGES
    assert sum(len(row["open"]) for row in overview["villages"]) == 3 * VILLAGES + UNSORTED
    assert len(timed(agronomist, "inbox/get")["to_group"]) == UNSORTED
    assert timed(agent, "board/page", query={})["total"] == TOPICS
    assert len(timed(agent, "visits/plan", village_id=villages[0])["deliveries"]) == 3
    assert timed(agent, "suggestions/for_text", text=sentence(8))
    assert not timed(agent, "suggestions/for_text", text=" ".join(f"w{n}" for n in range(100_000)))

    # The inbox is the only place to group questions, so it has to open however far behind it is.
    for _ in range(BACKLOG - UNSORTED):
        ask(agent, random.choice(villages))
    assert len(timed(agronomist, "inbox/get")["to_group"]) == BACKLOG

    told = timed(agent, "history/of_village", village_id=villages[0])
    timed(agent, "tellings/undo", id=told[0]["id"])
    send_back_a_long_card(agent, agronomist, villages[1])
    move_the_backlog(agronomist)
    for number in range(NAMESAKES):
        coordinator.call("people/invite", name="Amadou Diallo", email=f"a{number}@example.com", role="agent")
    assert sum(it["has_namesake"] for it in timed(coordinator, "villages/agents")) == NAMESAKES


random.seed(1)
settings = {"ADMIN_EMAIL": "admin@example.com", "ADMIN_PASSWORD": "a-password", "SMTP": "log"}
with open("server.log", "w") as log:
    server = subprocess.Popen([os.environ["PROGRAM"]], env=os.environ | settings, stdout=log, stderr=log)
try:
    run()
finally:
    server.terminate()
    server.wait()
