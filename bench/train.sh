#!/bin/sh
# Renews src/main.counts: stet build --profile -- sh bench/train.sh FOLDER
STET_CORES=1 sh bench/time.sh tmp/main "$1"
