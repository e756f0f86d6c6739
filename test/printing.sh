#!/bin/sh
exec node test/printing.mjs
