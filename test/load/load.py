"""Runs large feeds through the built caller, and checks how many of each outcome it prints.

usage: load.py MATCHFEEDS
"""
import collections
import datetime
import json
import subprocess
import sys
import tempfile
import time

START = datetime.datetime(2025, 3, 3, 9, tzinfo=datetime.timezone.utc)


def stamp(ms):
    return (START + datetime.timedelta(milliseconds=ms)).isoformat()


def line(id, ms, amount, reference="", terminal="", fee=0):
    return (f'{{"id":"{id}","reference":"{reference}","terminal":"{terminal}",'
            f'"amount":{amount},"fee":{fee},"time":"{stamp(ms)}"}}\n')


def reversal(id, ms, reverses):
    return json.dumps({"id": id, "reverses": reverses, "time": stamp(ms)}) + "\n"


def heartbeat(ms):
    return json.dumps({"heartbeat": stamp(ms)}) + "\n"


def busy_hours(n, ms):
    """In each hundred, one is missing, one is split, one has no reference and one is repeated."""
    reference, terminal, amount = f"ORD-{n:012}", f"POS-{n % 500:04}", 10_000 + n
    whole = line(f"c{n}", ms + 900, amount - 50, reference, terminal, fee=50)
    confirmations = {
        0: "",
        1: line(f"c{n}", ms + 900, 4_000, reference) + line(f"d{n}", ms + 950, amount - 4_000, reference),
        2: line(f"c{n}", ms + 900, amount, "", terminal),
        3: whole + whole,
    }.get(n % 100, whole)
    return line(f"p{n}", ms, amount, reference, terminal), confirmations


def placeholder_reference(n, ms):
    """A fault gives every record the same reference."""
    return line(f"p{n}", ms, 500, "000000", "WEB"), line(f"c{n}", ms, 500, "000000", "WEB")


def fixed_price(n, ms):
    """One terminal sells at one price, and the processor has stopped giving references."""
    return line(f"p{n}", ms, 500, f"R{n}", "WEB"), line(f"c{n}", ms, 500, "", "WEB")


def fixed_price_with_gaps(n, ms):
    """The same, but only every tenth confirmation lacks its reference."""
    reference = f"R{n}" if n % 10 else ""
    return line(f"p{n}", ms, 500, f"R{n}", "WEB"), line(f"c{n}", ms, 500, reference, "WEB")


def one_misdated(n, ms):
    """One confirmation is dated an hour ahead, and the processor sends a heartbeat each minute."""
    confirmation = line(f"c{n}", ms + (3_605_000 if n == 1_000 else 5_000), 5_000, f"R{n}")
    return line(f"p{n}", ms, 5_000, f"R{n}"), confirmation + ("" if ms % 60_000 else heartbeat(ms))


def late_and_reversed(n, ms):
    """Every other confirmation is ten minutes late, and every fourth is then reversed."""
    late = line(f"c{n}", ms + 600_000, 500, f"R{n}")
    confirmations = {0: late + reversal(f"r{n}", ms + 600_000, f"c{n}"), 2: late}.get(n % 4, "")
    return line(f"p{n}", ms, 500, f"R{n}"), confirmations


def reversed_early_or_late(n, ms):
    """Of every four, one is reversed half a second early, and one 20 minutes out of order."""
    confirmations = line(f"c{n}", ms + 900, 500, f"R{n}")
    if n % 4 == 0:
        confirmations = reversal(f"r{n}", ms + 400, f"c{n}") + confirmations
    if n % 4 == 1 and n >= 60_000:
        confirmations += reversal(f"r{n}", ms - 1_190_000, f"c{n - 60_000}")
    return line(f"p{n}", ms, 500, f"R{n}"), confirmations


def placeholder_reversed(n, ms):
    """Every record has the same reference, and every confirmation is reversed."""
    payment, confirmation = placeholder_reference(n, ms)
    return payment, confirmation + reversal(f"r{n}", ms, f"c{n}")


def stuck_reference(n, ms):
    """There's one payment, and from six minutes after it every confirmation has its reference."""
    return "" if n else line("p", 0, 500, "R1"), line(f"c{n}", 360_000 + ms, 500, "R1")


def outcome(printed):
    follow_up = printed.get("follow_up")
    return f"{follow_up['was']} to {follow_up['outcome']}" if follow_up else printed["outcome"]


def summary(printed):
    verdict = printed.get("follow_up", printed)
    payments = [verdict["payment"]] if "payment" in verdict else []
    return " ".join([outcome(printed)] + [record["id"] for record in payments + verdict.get("confirmations", [])])


def check(records, count, per_second, expected, flags=(), quiet_seconds=600, key=outcome):
    with tempfile.NamedTemporaryFile("w") as ledger, tempfile.NamedTemporaryFile("w") as processor, \
            tempfile.TemporaryFile("w+") as output:
        for n in range(count):
            payment, confirmations = records(n, n * 1000 // per_second)
            ledger.write(payment)
            processor.write(confirmations)
        for feed in ledger, processor:
            feed.write(heartbeat((count // per_second + quiet_seconds) * 1000))
            feed.flush()

        began = time.monotonic()
        subprocess.run([sys.argv[1], *flags, ledger.name, processor.name], stdout=output, check=True)
        print(f"{records.__name__}: {count} payments in {time.monotonic() - began:.1f} s", flush=True)
        output.seek(0)
        outcomes = collections.Counter(key(json.loads(text)) for text in output)
        assert outcomes == expected, outcomes


check(busy_hours, 500_000, 50, {"matched": 495_000, "unconfirmed": 5_000})
check(placeholder_reference, 15_000, 50, {"ambiguous": 15_000})
check(fixed_price, 15_000, 50, {"ambiguous": 15_000})
check(fixed_price_with_gaps, 20_000, 50, {"matched": 18_000, "ambiguous": 2_000})
check(late_and_reversed, 40_000, 50,
      {"unconfirmed": 40_000, "unconfirmed to matched": 20_000, "matched to unconfirmed": 10_000}, quiet_seconds=1_200)
check(reversed_early_or_late, 100_000, 50, {"matched": 100_000, "matched to unconfirmed": 35_000})
check(placeholder_reversed, 500, 50, {"ambiguous": 500, "ambiguous to ambiguous": 100, "orphan": 400})
check(stuck_reference, 150_000, 50,
      {"unconfirmed": 1, "unconfirmed to matched": 1, "matched to ambiguous": 1, "ambiguous to ambiguous": 98,
       "orphan": 149_900}, quiet_seconds=1_200)

verdicts = [f"matched p{n} c{n}" for n in range(7_200) if n != 1_000]
verdicts += ["unconfirmed p1000", "unconfirmed to matched p1000 c1000"]
check(one_misdated, 7_200, 1, collections.Counter(verdicts), ["-processor-heartbeats-only"],
      quiet_seconds=1_800, key=summary)

# The ledger's only heartbeat comes last, so the processor is far ahead of it throughout.
check(busy_hours, 100_000, 50, {"matched": 99_000, "unconfirmed": 1_000}, ["-ledger-heartbeats-only"])
