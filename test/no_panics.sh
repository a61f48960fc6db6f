#!/bin/sh
# A caller's `stet add` checks retake.stet alone. Proving the whole project can pass while that
# still has an unproved guard, so this proves it alone too.
exec stet prove retake.stet --thorough
