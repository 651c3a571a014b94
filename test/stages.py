# Sends the built program the largest work orders, visits and invoice that it accepts, recovers an
# invoice full of parts, gives one kiosk a long history, and confirms a repair that thousands of
# reports and visits have followed. It also takes back confirmations, strikes work and claims
# repairs for deducted credit at those sizes.
#
# Each script here runs some of these stages, and slow/largest.py runs them all on one database.
import datetime, http.client, json, os, subprocess, time

ADMIN = "the admin's token for this script"
PORT = int(os.environ["PORT"])
NOTE = "\U0001F5A8" * 1000  # Each of these takes 12 bytes once it's escaped.
KINDS = [("printer", "jam"), ("printer", "dead"), ("scanner", "no_read"), ("screen", "no_touch")]
PARTS = {component: [f"{component.upper()}-{number}".ljust(40, "X") for number in range(10)]
         for component, _ in KINDS}
TERMS = {
    "call_out_fee": 150, "printer_labor": 200, "scanner_labor": 200, "screen_labor": 200,
    "repair_hours": 4, "guarantee_days": 30, "delay_credit_per_hour": 10}


def call(token, method, path, body=None):
    connection = http.client.HTTPConnection("127.0.0.1", PORT, timeout=60)
    headers = {"authorization": f"Bearer {token}", "content-type": "application/json"}
    connection.request(method, path, None if body is None else json.dumps(body), headers)
    reply = connection.getresponse()
    text = reply.read()
    connection.close()
    assert reply.status < 300, (method, path, reply.status, text)
    return json.loads(text) if text else None


def wait_until_up():
    for _ in range(300):
        try:
            return call(ADMIN, "GET", "/terms")
        except ConnectionError:
            time.sleep(0.1)
    raise TimeoutError("the server didn't start")


def account(role):
    added = call(ADMIN, "POST", "/accounts", {"name": role, "role": role})
    return call(ADMIN, "POST", f"/accounts/{added['id']}/token")["token"]


def line(kind, item_id, amount):
    return {"kind": kind, "item_id": item_id, "amount": amount}


# Returns the new invoice's path.
def submit(contractor, number, lines):
    invoice = call(contractor, "POST", "/invoices", {"number": number, "lines": lines})
    return f"/invoices/{invoice['id']}"


# Returns the settlement.
def approve(path, body=None):
    return call(ADMIN, "POST", f"{path}/approve", body)


def send_largest(staff, contractor):
    lines = []
    for day in range(1, 6):
        kiosks = [f"K-{day}-{number}" for number in range(50)]
        for kiosk in kiosks:
            call(ADMIN, "PUT", f"/kiosks/{kiosk}", {"terminal": f"T{day}"})

        reported, arrived, left = (f"2020-01-0{day}T{hour}:00:00+04:00" for hour in (10, 11, 16))
        order = call(staff, "POST", "/work-orders", {"reported_at": reported, "faults": [
            {"kiosk": kiosk, "component": component, "symptom": symptom, "note": NOTE}
            for kiosk in kiosks for component, symptom in KINDS]})
        ids = [fault["fault_id"] for fault in order["faults"]]
        visit = call(contractor, "POST", "/visits", {"arrived_at": arrived, "left_at": left, "work": [
            {"fault_id": id, "repaired_at": left, "note": NOTE, "parts": PARTS[component]}
            for id, (component, _) in zip(ids, KINDS * 50)]})

        assert len(call(staff, "GET", f"/work-orders/{order['id']}")["faults"]) == 200
        assert len(call(staff, "GET", f"/visits/{visit['id']}")["work"]) == 200
        assert call(staff, "GET", "/open-faults")["terminals"][-1]["late"] == 200
        for id in ids:
            call(staff, "POST", f"/faults/{id}/confirm", {"visit_id": visit["id"]})
            lines.append(line("labor", id, 1_000_000))
            lines.append(line("call_out", visit["id"], 1_000_000))

    # Five visits and 1,000 repairs, less two hours of delay for each of 250 kiosks.
    payment = 5 * 150 + 1000 * 200 - 250 * 2 * 10
    path = submit(contractor, "1", lines)
    assert call(contractor, "GET", path)["settlement"]["payment"] == payment
    assert approve(path)["payment"] == payment
    assert len(call(contractor, "GET", path)["lines"]) == 2000
    assert call(staff, "GET", "/delay-credits")["outstanding"] == 0


def bill_and_recover_parts(staff, contractor):
    kiosks = [f"P-{number}" for number in range(200)]
    for kiosk in kiosks:
        call(ADMIN, "PUT", f"/kiosks/{kiosk}", {"terminal": "T0"})

    def fit(day, symptom):
        order = call(staff, "POST", "/work-orders", {"reported_at": at(day, 0), "faults": [
            {"kiosk": kiosk, "component": "printer", "symptom": symptom} for kiosk in kiosks]})
        return call(contractor, "POST", "/visits", {"arrived_at": at(day, 1), "left_at": at(day, 2), "work": [
            {"fault_id": fault["fault_id"], "repaired_at": at(day, 2), "parts": PARTS["printer"]}
            for fault in order["faults"]]})["id"]

    def confirm_and_bill(visit):
        lines = []
        for work in call(staff, "GET", f"/visits/{visit}")["work"]:
            call(staff, "POST", f"/faults/{work['fault_id']}/confirm", {"visit_id": visit})
            lines += [line("part", part["id"], 1_000_000) for part in work["parts"]]
        return approve(submit(contractor, f"P-{visit}", lines))

    def decide_and_bill_fee(visit, action, billed):
        for work in call(staff, "GET", f"/visits/{visit}")["work"]:
            call(staff, "POST", f"/faults/{work['fault_id']}/{action}", {"visit_id": visit})
        return approve(submit(contractor, action, [line("call_out", billed, 150)]))

    earlier, later, total = fit(0, "jam"), fit(1, "dead"), 2000 * 1_000_000
    assert confirm_and_bill(later)["payment"] == total
    assert decide_and_bill_fee(earlier, "confirm", earlier)["parts_recovered"] == 150
    assert decide_and_bill_fee(earlier, "unconfirm", later)["parts_recovered"] == -150
    assert confirm_and_bill(earlier)["parts_recovered"] == total
    report = call(staff, "GET", "/paid-warranty-parts")
    assert (len(report["parts"]), report["outstanding"]) == (2000, 0)


def at(day, hour):
    return f"{datetime.datetime(2015, 1, 1) + datetime.timedelta(days=day, hours=hour):%FT%TZ}"


# Every approval prices every kiosk, so one that took too long would stop all payments.
def price_long_history(staff, contractor):
    call(ADMIN, "PUT", "/kiosks/OLD", {"terminal": "T0"})
    for day in range(300):
        order = call(staff, "POST", "/work-orders", {"reported_at": at(day, 0), "faults": [
            {"kiosk": "OLD", "component": "printer", "symptom": "jam"}]})
        id = order["faults"][0]["fault_id"]
        visit = call(contractor, "POST", "/visits", {
            "arrived_at": at(day, 4), "left_at": at(day, 5),
            "work": [{"fault_id": id, "repaired_at": at(day, 5)}]})
        call(staff, "POST", f"/faults/{id}/confirm", {"visit_id": visit["id"]})
    for day in range(2000):
        call(staff, "POST", "/access-denials", {
            "kiosk": "OLD", "started_at": at(day, 1), "ended_at": at(day, 2)})
    for _ in range(500):
        call(ADMIN, "POST", "/terms", TERMS)

    # The first repair used all four hours, so each of its 299 repeats is four hours late.
    settlement = approve(submit(contractor, "2", [line("call_out", visit["id"], 150)]))
    assert settlement["credit_carried"] == 299 * 4 * 10 - 150


def confirm_late_and_bill_stays(staff, contractor):
    call(ADMIN, "PUT", "/kiosks/LATE", {"terminal": "T0"})
    jams = [{"kiosk": "LATE", "component": "printer", "symptom": "jam"}] * 200

    def report(hour):
        return call(staff, "POST", "/work-orders", {"reported_at": at(3000, hour), "faults": jams})

    def repair(hour):
        return call(contractor, "POST", "/visits", {
            "arrived_at": at(3000, hour - 0.5), "left_at": at(3000, hour),
            "work": [{"fault_id": id, "repaired_at": at(3000, hour), "parts": PARTS["printer"]}]})["id"]

    # The first 1,000 visits are one stay, and each of the others is its own.
    id = report(0)["faults"][0]["fault_id"]
    visits = [repair(hour) for hour in [*range(1, 1001), *range(1002, 3002, 2)]]
    orders = [report(hour) for hour in range(1, 21)]
    call(staff, "POST", f"/faults/{id}/confirm", {"visit_id": visits[0]})
    moved = call(staff, "GET", f"/work-orders/{orders[-1]['id']}")["faults"][-1]["fault"]
    assert moved["repeat_of"] == id
    work = call(staff, "GET", f"/faults/{moved['id']}")["work"]
    assert [len(item["parts"]) for item in work] == [10] * 1999
    for action in ["confirm", "unconfirm"]:
        call(staff, "POST", f"/faults/{moved['id']}/{action}", {"visit_id": visits[-1]})
    assert call(staff, "GET", f"/faults/{moved['id']}")["work"] == work

    path = submit(contractor, "3", [line("call_out", visit, 150) for visit in visits])
    fees = 1001 * 150
    assert approve(path, {"payment_at_most": fees})["approved"] == fees


def claim_deducted_and_strike(staff, contractor):
    kiosks = [f"S-{number}" for number in range(200)]
    for kiosk in kiosks:
        call(ADMIN, "PUT", f"/kiosks/{kiosk}", {"terminal": "T0"})
        call(staff, "POST", "/access-denials", {"kiosk": kiosk, "started_at": at(3500, 44)})

    order = call(staff, "POST", "/work-orders", {"reported_at": at(3500, 0), "faults": [
        {"kiosk": kiosk, "component": "printer", "symptom": "jam"} for kiosk in kiosks]})
    visit = call(contractor, "POST", "/visits", {"arrived_at": at(3500, 43), "left_at": at(3500, 44), "work": [
        {"fault_id": fault["fault_id"], "repaired_at": at(3500, 44), "parts": PARTS["printer"]}
        for fault in order["faults"]]})["id"]

    def bill(part):
        settlement = approve(submit(contractor, f"S-{part['id']}", [line("part", part["id"], 1_000_000)]))
        return settlement["delay_credit"], settlement["credit_carried"]

    # Each kiosk's 400 is deducted. The first item is then confirmed, and the others are struck.
    kept, *struck = call(staff, "GET", f"/visits/{visit}")["work"]
    call(staff, "POST", f"/faults/{kept['fault_id']}/confirm", {"visit_id": visit})
    assert bill(kept["parts"][0])[1] == 0
    for work in struck:
        call(staff, "DELETE", f"/visits/{visit}/work/{work['fault_id']}")
    assert [work["fault_id"] for work in call(staff, "GET", f"/visits/{visit}")["work"]] == [kept["fault_id"]]

    call(contractor, "POST", "/visits", {"arrived_at": at(3500, 1), "left_at": at(3500, 2), "work": [
        {"fault_id": work["fault_id"], "repaired_at": at(3500, 2)} for work in struck]})
    assert bill(kept["parts"][1]) == (0, -199 * 400)


def run(*stages):
    server = subprocess.Popen([os.environ["PROGRAM"]], env={**os.environ, "ADMIN_TOKEN": ADMIN})
    try:
        wait_until_up()
        call(ADMIN, "POST", "/terms", TERMS)
        for component, codes in PARTS.items():
            for code in codes:
                call(ADMIN, "PUT", f"/parts/{code}", {
                    "component": component, "price": 1_000_000, "warranty_days": 3650})
        tokens = account("staff"), account("contractor")
        for stage in stages:
            stage(*tokens)
    finally:
        server.terminate()
        server.wait()
