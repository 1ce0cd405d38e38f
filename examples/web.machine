file /etc/web.crt = old
file /etc/web.key = old
service web running

fail write /etc/web.crt once "timed out"
