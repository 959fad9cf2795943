#!/usr/bin/env python3
"""Checks that the page shows a link, and goes on showing it, when the browser won't copy it.

A page test's clipboard never refuses, so this drives Chromium itself.
"""
import time

from chromium import run_on_site

TOASTS = """[...document.querySelectorAll(".toast [id]")].map(text => text.textContent)"""


def ask_for_link(tab, address):
    tab.visit(address, ".share")
    tab.run("navigator.clipboard.writeText = () => Promise.reject(new DOMException('', 'NotAllowedError'))")
    tab.run("document.querySelector('.share').click()")
    tab.wait_for(f"{TOASTS}.length > 0")


def expect_toast(tab, text):
    assert tab.run(TOASTS) == [text], tab.run(TOASTS)


def check(tab, site):
    ask_for_link(tab, f"{site}/?week=5")
    expect_toast(tab, f"Here's the link to this week: {site}/?week=5")

    ask_for_link(tab, f"{site}/?office=7")
    expect_toast(tab, f"Here's the link to this office: {site}/?office=7")
    time.sleep(20)
    expect_toast(tab, f"Here's the link to this office: {site}/?office=7")


run_on_site(check)
