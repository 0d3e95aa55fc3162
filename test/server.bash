# Starts and stops the built server. The shell scripts source this.

start_server() {
  mkfifo ready
  "$PROGRAM" --listen "127.0.0.1:$PORT" > ready &
  server=$!
  trap 'kill "$server" 2> /dev/null || true' EXIT
  read -r -t 30 _ < ready
}

# Sends its input on a new connection, and prints the replies. The input has to end with QUIT.
send() {
  exec 3<> "/dev/tcp/127.0.0.1/$PORT"
  cat >&3
  timeout 30 cat <&3
  exec 3<&-
}

# Fails unless the server exits cleanly.
stop_server() {
  kill "$server"
  wait "$server"
}
