# Reads a byte at a time. While it has read at least $1 bytes and fewer than $2, it waits by running $3.
n=0
while :; do
  if (( n >= $1 && n < $2 )); then until read -t 0; do $3; done; fi
  read -r -N1 || exit 0
  n=$((n + 1))
done
