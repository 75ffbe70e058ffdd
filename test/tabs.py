#!/usr/bin/env -S python3 -B
"""Real tabs run side by side, and a busy one doesn't see what the others save. A page test's don't."""
import pathlib
import time

from chromium import Game

LARGEST = "?level=" + pathlib.Path("site/src/rules/largest_link.txt").read_text().strip()
CATCH_LINKS = "navigator.clipboard.writeText = async text => { window.copied = text }"


def links_to_won_copies(game, names):
    game.open(CATCH_LINKS)
    game.edit_a_copy()
    game.click("Play")
    game.draw_exit_at_start()
    game.resume_fast()
    game.wait_for_results()
    game.click("Edit")
    links = []
    for name in names:
        game.ask("document.querySelector('.settings input').select()")
        game.call("Input.insertText", text=name)
        game.ask("copied = null")
        game.click("Copy level link")
        game.wait_until("copied")
        links.append(game.ask("new URL(copied).search"))
    return links


def open_at_once(game, links):
    tabs = [game.add_tab() for _ in links]
    for game.session, link in zip(tabs, links):
        game.visit(link)
    for game.session in tabs:
        game.wait_for_field()
    return tabs


def listed(game):
    """Each level's name and standing, as a tab that's opened now has them."""
    game.add_tab()
    game.visit()
    game.click("My levels")
    game.wait_until("!!document.querySelector('dialog')")
    return sorted(zip(game.texts(".about strong"), game.texts(".standing")))


def mills(game):
    """The editor doesn't count them, so this tries to select each of the copy's two."""
    game.click("Move")
    labels = []
    for place in [(330, 400), (700, 560)]:
        game.drag(place, place)
        labels += game.texts("#selected")
    return labels


with Game() as game:
    one, two, *others = links_to_won_copies(game, ["One", "Two", "Three", "Four", "Five"])
    for _ in range(3):
        game.become_new_visitor()
        open_at_once(game, [one, two])
        assert (rows := listed(game)) == [("One", "Received"), ("Two", "Received")], rows

        game.become_new_visitor()
        tabs = open_at_once(game, [one, one])
        assert (rows := listed(game)) == [("One", "Received")], rows
        for game.session in tabs:
            assert game.texts(".made-bar p") == [], "a tab says that its level isn't kept"

    # Five links race for the last two places, and just the tabs that lose say so.
    game.open()
    for _ in range(18):
        game.edit_a_copy()
    tabs = open_at_once(game, [one, two, *others])
    rows = listed(game)
    assert len(rows) == 20 and rows.count(("The Ring", "Not won yet")) == 18, rows
    for game.session in tabs:
        is_listed = (game.texts("#level")[0], "Received") in rows
        assert ("isn't kept" in game.texts(".made-bar")[0]) != is_listed, "a tab is mistaken"

    for delay in [0.2, 0.6]:
        game.open()
        editor = game.session
        game.edit_a_copy()
        game.click("Mill")
        loading = game.add_tab()
        game.visit(LARGEST)
        time.sleep(delay)
        game.session = editor
        game.drag((700, 560), (700, 560))
        game.session = loading
        game.wait_for_field()
        assert [name for name, _ in listed(game)] == ["The Ring", "🐜" * 30]

        game.session = editor
        assert mills(game) == ["Mill 1 at (330, 400)", "Mill 2 at (700, 560)"], "the mill has gone"
        game.click("Undo")
        assert mills(game) == ["Mill 1 at (330, 400)"], "Undo didn't remove the mill"
