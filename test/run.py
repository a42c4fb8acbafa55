#!/usr/bin/env python3
"""Runs the built program, $PROGRAM, against real sockets, signals and a real disk."""
import asyncio
import contextlib
import fcntl
import json
import os
import re
import resource
import signal
import subprocess
import time
from datetime import datetime, timedelta, timezone

PROGRAM = os.environ["PROGRAM"]
asked = {}


async def thermometer(reader, writer):
    """Plays every probe. The first part of the path says how this one behaves."""
    try:
        path = (await reader.readuntil(b"\r\n\r\n")).split()[1].decode()
        asked[path] = asked.get(path, 0) + 1
        kind = path.split("/")[1]
        if kind == "stuck" or (kind == "flaky" and asked[path] % 2 == 1):
            await reader.read()
        else:
            is_cold = kind == "cold" or (kind == "dips" and asked[path] == 3)
            celsius = 31 if is_cold else 62.5
            writer.write(b'HTTP/1.0 200 OK\r\n\r\n{"celsius": %a}' % celsius)
    except (asyncio.IncompleteReadError, asyncio.CancelledError, ConnectionError):
        pass  # The worker gave up on this try, or the test is over.
    finally:
        writer.close()


def start(name, piles, port, options, max_files, **streams):
    """Starts the worker with a hard limit of max_files, and the usual soft limit of 1,024.

    Its stdout and its stderr go to name.log, unless they're among the streams.
    """
    with open(f"{name}.json", "w") as file:
        json.dump(
            {
                pile: {
                    f"p{i}": f"http://127.0.0.1:{port}/{kind}/{pile}/{i}"
                    for i, kind in enumerate(kinds)
                }
                for pile, kinds in piles.items()
            },
            file,
        )
    command = [PROGRAM, "run", "--record", name, "--piles", f"{name}.json", "--minimum", "55"]
    with open(f"{name}.log", "w") as log:
        return subprocess.Popen(
            command + options,
            **{"stdout": log, "stderr": log, **streams},
            preexec_fn=lambda: resource.setrlimit(resource.RLIMIT_NOFILE, (1024, max_files)),
        )


async def wait_for_record(name, is_ready, is_running):
    """Waits until the record satisfies is_ready. Fails if the worker ends first, or after 45 s."""
    deadline = time.monotonic() + 45
    while not is_ready(entries(name)):
        assert is_running(), open(f"{name}.log").read()
        assert time.monotonic() < deadline, open(f"{name}.log").read()[-2000:]
        await asyncio.sleep(0.2)


async def run_until(name, piles, port, options, is_done, max_files=4096, exit_code=0, **streams):
    """Runs the worker until its record satisfies is_done, stops it, and returns the record."""
    worker = start(name, piles, port, options, max_files, **streams)
    try:
        await wait_for_record(name, is_done, lambda: worker.poll() is None)
        worker.send_signal(signal.SIGTERM)
        # A worker whose output is unread takes a second to exit, and the probes have to go on.
        assert await asyncio.to_thread(worker.wait, 5) == exit_code
    finally:
        worker.kill()
    return entries(name)


def entries(name):
    try:
        with open(f"{name}/record.jsonl") as file:
            return [json.loads(line) for line in file if line.endswith("\n")]
    except FileNotFoundError:
        return []


def certified(name):
    output = subprocess.check_output([PROGRAM, "certified", "--record", name], text=True)
    return sorted(line.split()[0] for line in output.splitlines())


def slots(record):
    return [entry for entry in record if entry["type"] == "slot"]


def has_certificate(record):
    return any(slot["certificates"] for slot in slots(record))


def has_slots(count):
    return lambda record: len(slots(record)) >= count


async def a_small_yard_with_a_restart(port):
    piles = {"good": ["hot", "flaky"], "chilly": ["hot", "cold"], "jammed": ["stuck", "hot"]}
    options = ["--hours", "0.004", "--slot", "5s"]
    record = await run_until("small", piles, port, options, has_slots(1))
    assert record[-1]["type"] == "stop" and certified("small") == []
    assert record[-1]["boot"] == open("/proc/sys/kernel/random/boot_id").read().strip()
    assert 0 <= time.clock_gettime(time.CLOCK_BOOTTIME) - record[-1]["uptime"] < 10

    # The three slots that count are the one before the stop, and two after the one that it cut.
    record = await run_until("small", piles, port, options, has_certificate)
    watched = [slot["finished"]["slot"]["is_watched"] for slot in slots(record)]
    assert watched == [True, False, True, True], watched
    assert certified("small") == ["good"]


async def many_stuck_probes_delay_no_others(port):
    piles = {f"jammed{n}": ["stuck"] * 10 for n in range(150)}
    piles.update({f"good{n}": ["hot"] * 10 for n in range(50)})
    options = ["--hours", "0.003", "--slot", "8s", "--timeout", "1m"]
    record = await run_until("large", piles, port, options, has_certificate)
    assert len(slots(record)[1]["certificates"]) == 50
    assert certified("large") == sorted(f"good{n}" for n in range(50))


def jammed_yard(stuck_count):
    """The healthy probe is listed last, so that it's the one that would have to wait."""
    return {"jammed": ["stuck"] * stuck_count, "good": ["hot"]}


def too_few_open_files_are_refused(port):
    options = ["--hours", "0.002", "--slot", "4s", "--timeout", "1m"]
    worker = start("refused", jammed_yard(1500), port, options, max_files=1024)
    try:
        assert worker.wait(timeout=10) == 2
    finally:
        worker.kill()
    assert "need 1565 open files, and the limit is 1024" in open("refused.log").read()
    assert not os.path.exists("refused")


async def just_enough_open_files_delay_no_probe(port):
    # The first slot is saved while the second one's tries hold all the connections.
    options = ["--hours", "0.002", "--slot", "4s", "--timeout", "1m"]
    record = await run_until("full", jammed_yard(959), port, options, has_certificate, 1024)
    assert certified("full") == ["good"] and slots(record)[1]["certificates"]
    assert "open files" not in open("full.log").read()


def full_pipe():
    """Returns the two ends of a pipe whose reader has fallen behind, as a pager does."""
    read_end, write_end = os.pipe()
    os.set_blocking(write_end, False)
    with contextlib.suppress(BlockingIOError):
        while True:
            os.write(write_end, b"." * 4096)
    os.set_blocking(write_end, True)
    return read_end, write_end


async def an_unread_stream_holds_up_no_probe_and_no_stop(port, stream, exit_code, said_elsewhere):
    name = f"unread_{stream}"
    piles = {"good": ["hot"], "chilly": ["cold"], "jammed": ["stuck"]}
    options = ["--hours", "0.001", "--slot", "2s", "--timeout", "1m"]
    _, pipe = full_pipe()
    record = await run_until(
        name, piles, port, options, has_slots(3), exit_code=exit_code, **{stream: pipe}
    )
    assert record[-1]["type"] == "stop" and certified(name) == ["good"]
    assert slots(record)[2]["finished"]["piles"][0]["streak"]["credit"] == 6
    assert said_elsewhere in open(f"{name}.log").read()


@contextlib.asynccontextmanager
async def holding_record(name):
    """Locks the record as a careful backup would. A wait of 10 s for it is logged."""
    with open(f"{name}/record.jsonl") as file:
        await asyncio.to_thread(fcntl.flock, file, fcntl.LOCK_SH)
        yield


def damage_record(name):
    os.makedirs(name, exist_ok=True)
    with open(f"{name}/record.jsonl", "a") as file:
        file.write('{"type": "garbled"}\n')


async def an_unread_log_and_a_locked_record_cost_no_slot(port):
    _, pipe = full_pipe()
    options = ["--hours", "0.005", "--slot", "2s", "--timeout", "1m"]
    worker = asyncio.create_task(
        run_until("locked", {"good": ["hot"]}, port, options, has_certificate, stderr=pipe)
    )
    await wait_for_record("locked", has_slots(1), lambda: not worker.done())
    async with holding_record("locked"):
        await asyncio.sleep(14)
    assert slots(await worker)[8]["certificates"]


async def an_unread_log_holds_up_no_start(port):
    _, pipe = full_pipe()
    options = ["--hours", "0.001", "--slot", "2s", "--timeout", "1m"]
    damage_record("starting")
    async with holding_record("starting"):
        worker = asyncio.create_task(
            run_until("starting", {"good": ["hot"]}, port, options, has_certificate, stderr=pipe)
        )
        await asyncio.sleep(12)
    await worker


async def an_unread_warning_holds_up_no_turning_and_no_other_save(port, name, *when):
    options = ["--hours", "1", "--slot", "2s", "--timeout", "1m"]
    await run_until(name, {"good": ["hot"]}, port, options, has_slots(1))
    _, pipe = full_pipe()

    # `turned --at` reads what's added during its wait once it has the lock.
    async with holding_record(name):
        if not when:
            damage_record(name)
        turn = [PROGRAM, "turned", "--record", name, "--pile", "good", *when]
        turned = subprocess.Popen(turn, stdout=pipe, stderr=pipe)
        await asyncio.sleep(1)
        damage_record(name)
    try:
        await asyncio.sleep(1)
        record = await run_until(name, {"good": ["hot"]}, port, options, has_slots(3))
        assert any(entry["type"] == "turning" for entry in record)
    finally:
        turned.kill()


async def a_reader_that_catches_up_gets_every_line(port):
    read_end, pipe = full_pipe()
    piles = {"good": ["hot"], "chilly": ["cold"]}
    options = ["--hours", "0.001", "--slot", "2s", "--timeout", "1m"]
    said = b""

    def catch_up(record):
        nonlocal said
        if len(slots(record)) >= 3:
            said = os.read(read_end, 1 << 20)
        return said

    record = await run_until("behind", piles, port, options, catch_up, stdout=pipe, stderr=pipe)
    os.close(pipe)
    with open(read_end, "rb") as rest:
        said += rest.read()
    assert said.count(b"good is certified") == 1
    assert said.count(b"pile chilly: p0 is cold, at 31.000 C\n") == len(slots(record))


async def a_lost_record_is_a_failed_save(port, name, command):
    options = ["--hours", "0.002", "--slot", "2s", "--timeout", "1m"]
    worker = start(name, {"good": ["hot"]}, port, options, max_files=4096)
    try:
        await wait_for_record(name, has_slots(1), lambda: worker.poll() is None)
        await asyncio.sleep(0.5)
        subprocess.run(command, shell=True, cwd=name, check=True)
        left = (os.listdir(name), entries(name))
        assert await asyncio.to_thread(worker.wait, 10) == 1
    finally:
        worker.kill()
    assert (os.listdir(name), entries(name)) == left
    said = open(f"{name}.log").read()
    assert "moved, removed, replaced or cut short" in said and "certified" not in said


async def command(*arguments):
    """Returns what a command prints, without holding up the thermometers meanwhile."""
    return await asyncio.to_thread(subprocess.check_output, [PROGRAM, *arguments], text=True)


async def a_pile_is_certified_through_a_turning(port):
    piles = {"turned": ["hot"], "left": ["hot"]}
    options = ["--hours", "0.001", "--slot", "2s", "--timeout", "1m", "--turns", "1"]
    worker = asyncio.create_task(run_until("turning", piles, port, options, has_certificate))
    await wait_for_record("turning", has_slots(2), lambda: not worker.done())
    assert (await command("status", "--record", "turning")).count("ready to turn") == 2

    turn = ["turned", "--record", "turning", "--pile", "turned"]
    said = await asyncio.gather(*[command(*turn) for _ in range(8)])
    assert said == ["turned: turning recorded\n"] * 8
    record = await worker

    turnings = [datetime.fromisoformat(e["at"]) for e in record if e["type"] == "turning"]
    line = await command("certified", "--record", "turning")
    times = re.findall(r"\S+Z", line)
    a, b, turned, c, d = map(datetime.fromisoformat, times)
    assert len(turnings) == 8 and a < b <= turned == turnings[0] and turnings[-1] < c < d
    left = slots(record)[-1]["finished"]["piles"][1]
    assert left["streak"]["credit"] == 2 * len(slots(record))
    assert (await command("status", "--record", "turning")).splitlines()[1:] == [
        f"turned: certified on {times[-1]}",
        "left: stretch 1 of 2 done, ready to turn",
    ]


async def a_turning_is_entered_after_the_pile_has_heated_up_again(port):
    options = ["--hours", "0.001", "--slot", "2s", "--timeout", "1m", "--turns", "1"]
    piles = {"late": ["dips"]}
    worker = asyncio.create_task(run_until("late", piles, port, options, has_certificate))
    await wait_for_record("late", has_slots(6), lambda: not worker.done())

    # The third slot was the cold one.
    starts = [slot["finished"]["slot"]["start"] for slot in slots(entries("late"))]
    at = datetime.fromisoformat(starts[2]).astimezone(timezone(timedelta(hours=1)))
    said = await command("turned", "--record", "late", "--pile", "late", "--at", at.isoformat())
    assert said == "late: turning recorded\n"
    await worker
    line = await command("certified", "--record", "late")
    assert f"from {starts[0]} to {starts[2]}, turned {starts[2]}, from {starts[3]} to" in line, line


async def main():
    hard = resource.getrlimit(resource.RLIMIT_NOFILE)[1]
    resource.setrlimit(resource.RLIMIT_NOFILE, (min(hard, 16384), hard))
    server = await asyncio.start_server(thermometer, "127.0.0.1", 0, backlog=4096)
    port = server.sockets[0].getsockname()[1]
    await asyncio.gather(
        a_small_yard_with_a_restart(port),
        a_pile_is_certified_through_a_turning(port),
        a_turning_is_entered_after_the_pile_has_heated_up_again(port),
        an_unread_stream_holds_up_no_probe_and_no_stop(port, "stdout", 101, "p0 is cold"),
        an_unread_stream_holds_up_no_probe_and_no_stop(port, "stderr", 0, "good is certified"),
        an_unread_log_and_a_locked_record_cost_no_slot(port),
        an_unread_log_holds_up_no_start(port),
        an_unread_warning_holds_up_no_turning_and_no_other_save(port, "warned"),
        an_unread_warning_holds_up_no_turning_and_no_other_save(
            port, "warned_late", "--at", "2026-11-02T08:35:00Z"
        ),
        a_reader_that_catches_up_gets_every_line(port),
        a_lost_record_is_a_failed_save(port, "removed", "rm record.jsonl"),
        a_lost_record_is_a_failed_save(port, "replaced", "cp record.jsonl x; mv x record.jsonl"),
        a_lost_record_is_a_failed_save(port, "emptied", ": > record.jsonl"),
    )
    await many_stuck_probes_delay_no_others(port)
    too_few_open_files_are_refused(port)
    await just_enough_open_files_delay_no_probe(port)


asyncio.run(main())
