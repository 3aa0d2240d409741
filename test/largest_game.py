#!/usr/bin/env python3
"""Plays the largest game through the built server: 40 designers, 200 words and all five sizes,
without fresh eyes and then with. In two more games, with shared labels and without, all 40 ask for
another word at once. In another, all 40 save from two devices at once. Then one person hosts as
many games as they may, with the longest words.

The server starts with no data, and logs the codes that it would mail.
"""
import json
import os
import re
import socket
import subprocess
import time
import urllib.error
import urllib.request
import uuid
from concurrent.futures import ThreadPoolExecutor
from pathlib import Path

PORT = int(os.environ["PORT"])
URL = f"http://127.0.0.1:{PORT}"
LOG = Path("server.log")
PLAYERS = 40
SIDES = [20, 16, 12, 10, 8]
HOSTED_GAMES = 500
PICTURE = "f0f0f" * 20


class Refused(Exception):
    pass


class Player:
    def __init__(self):
        self.browser = urllib.request.build_opener(urllib.request.HTTPCookieProcessor())

    def call(self, route, **arguments):
        headers = {"content-type": "application/json", "origin": URL}
        body = json.dumps(arguments).encode()
        request = urllib.request.Request(f"{URL}/_calls/{route}", body, headers)
        try:
            return json.loads(self.browser.open(request, timeout=30).read() or "null")
        except urllib.error.HTTPError as error:
            raise Refused(error.read().decode()) from None


def wait_for(find):
    for _ in range(1500):
        if found := find():
            return found
        time.sleep(0.02)
    raise TimeoutError


def is_listening():
    with socket.socket() as probe:
        return probe.connect_ex(("127.0.0.1", PORT)) == 0


def sign_up(number):
    player = Player()
    details = dict(name=f"Player {number}", email=f"p{number}@example.com", password="a-password")
    player.call("account/join", **details)
    codes = wait_for(lambda: re.findall(r"(\S+)\n.*\n.*Enter that code", LOG.read_text())[number:])
    player.call("account/join", code=codes[0], **details)
    return player


def expect_refusal(reason, player, route, **arguments):
    try:
        player.call(route, **arguments)
        raise AssertionError(f"{route} wasn't refused with: {reason}")
    except Refused as refusal:
        assert reason in str(refusal)


def longest_words(count):
    return ",".join(f"{'🦉' * 27}{n:03}" for n in range(count))


def make_setup(**settings):
    words = ",".join(f"word {n}" for n in range(200))
    return dict(title="Large", words=words, first_side=SIDES[0], guesses_needed=1) | settings


def gathered(players, **settings):
    """Returns the code of a new game that they've all joined. The first of them is its host."""
    code = players[0].call("hosting/create", setup=make_setup(**settings))
    for player in players:
        player.call("lobby/join", code=code)
    return code


def dealt(players, **settings):
    code = gathered(players, **settings)
    players[0].call("dealing/deal", code=code)
    return code


def all_hand_in(players, code):
    for player in players:
        player.call("drawing/save", code=code, round=1, picture=PICTURE, is_ready=True)


def all_guess_right(players, code, round):
    def guess(player, cards):
        for card in cards:
            if card["may_guess"]:
                pick = dict(number=card["number"], label=answers[card["number"]])
                player.call("guessing/guess", code=code, round=round, **pick)

    hands = [player.call("games/board", code=code)["cards"] for player in players]
    answers = {it["number"]: it["answer"] for cards in hands for it in cards if it["is_mine"]}
    with ThreadPoolExecutor(8) as pool:
        list(pool.map(guess, players, hands))


def play_without_fresh_eyes(players, latecomer):
    host = players[0]
    code = gathered(players, guesses_needed=20)
    expect_refusal("That game is full.", latecomer, "lobby/join", code=code)
    host.call("lobby/set_closed", code=code, is_closed=True)
    expect_refusal("The host has closed", latecomer, "lobby/join", code=code)

    host.call("dealing/deal", code=code)
    all_hand_in(players, code)
    for round in range(1, len(SIDES) + 1):
        host.call("rounds/open_guessing", code=code, round=round)
        all_guess_right(players, code, round)
        host.call("rounds/end_round", code=code, round=round, retouch_limit=5)

    board = host.call("games/board", code=code)
    assert [story["status"] for story in board["stories"]] == ["champion"] * PLAYERS
    assert [score["points"] for score in board["scores"]] == [5 * 3 + 5 * 39] * PLAYERS


def play_with_fresh_eyes(players):
    host = players[0]
    code = dealt(players, guesses_needed=7, has_fresh_eyes=True)
    all_hand_in(players, code)

    # Nobody guesses in round 1, so each panel of 7 gains the 4 stand-ins that can be spared.
    host.call("rounds/open_guessing", code=code, round=1)
    host.call("rounds/end_round", code=code, round=1, retouch_limit=5)
    for round in range(2, len(SIDES) + 2):
        if round > 2:
            host.call("rounds/open_guessing", code=code, round=round)
        all_guess_right(players, code, round)
        host.call("rounds/end_round", code=code, round=round, retouch_limit=5)

    # Everyone has judged each of the others' icons once.
    board = host.call("games/board", code=code)
    for story in board["stories"]:
        assert [stage["right"] for stage in story["stages"]] == [11, 7, 7, 7, 7]
    assert [score["points"] for score in board["scores"]] == [5 * 3 + 39] * PLAYERS


def play_with_other_words(players, word_count):
    def words_dealt():
        return [player.call("games/board", code=code)["easel"]["word"] for player in players]

    host = players[0]
    code = dealt(players, words=longest_words(word_count))
    old_words = words_dealt()
    with ThreadPoolExecutor(8) as pool:
        list(pool.map(lambda player: player.call("another_word/ask", code=code), players))
    new_words = words_dealt()
    assert len(set(old_words + new_words)) == 2 * PLAYERS

    for player, word in zip(players, new_words):
        expect_refusal("already had another word", player, "another_word/ask", code=code)
        drawing = dict(picture=PICTURE, is_ready=True, word=word)
        player.call("drawing/save", code=code, round=1, **drawing)
    host.call("rounds/open_guessing", code=code, round=1)
    all_guess_right(players, code, 1)
    host.call("rounds/end_round", code=code, round=1, retouch_limit=5)
    assert words_dealt() == new_words


def play_from_two_devices(players):
    def is_saved(player, picture):
        origin = dict(device=str(uuid.uuid4()), seen=0)
        drawing = dict(picture=picture, is_ready=True, origin=origin)
        try:
            player.call("drawing/save", code=code, round=1, **drawing)
            return True
        except Refused as refusal:
            assert "changed on another device" in str(refusal)
            return False

    host = players[0]
    code = dealt(players)
    pictures = [PICTURE, "0f0f0" * 20]
    with ThreadPoolExecutor(8) as pool:
        races = [{it: pool.submit(is_saved, player, it) for it in pictures} for player in players]
    for player, race in zip(players, races):
        kept = player.call("games/board", code=code)["easel"]["picture"]
        assert [picture for picture in pictures if race[picture].result()] == [kept]

    lost, kept = sorted(pictures, key=lambda picture: races[0][picture].result())
    opening = dict(code=code, round=1)
    expect_refusal("another device", host, "rounds/open_guessing", own_grid=lost, **opening)
    host.call("rounds/open_guessing", own_grid=kept, **opening)


def host_the_most_games(host):
    setup = make_setup(words=longest_words(200))
    codes = [host.call("hosting/create", setup=setup) for _ in range(HOSTED_GAMES)]
    assert {game["code"] for game in host.call("games/mine")} == set(codes)
    expect_refusal("Delete one", host, "hosting/create", setup=setup)


def main():
    output = LOG.open("w")
    settings = {"PORT": str(PORT), "SMTP": "log"}
    server = subprocess.Popen(os.environ["PROGRAM"], env=settings, stdout=output, stderr=output)
    try:
        wait_for(is_listening)
        *players, latecomer = [sign_up(number) for number in range(PLAYERS + 1)]
        play_without_fresh_eyes(players, latecomer)
        play_with_fresh_eyes(players)
        for word_count in [4 * PLAYERS - 1, 200]:
            play_with_other_words(players, word_count)
        play_from_two_devices(players)
        host_the_most_games(latecomer)
    finally:
        server.terminate()
        server.wait()


main()
