#!/bin/sh
# Chromium's network service usually has a process of its own, which saves its state after the browser
# has gone. That races with play.sh deleting the profile, so this keeps the service in the browser.
exec chromium "$@" --enable-features=NetworkServiceInProcess2
