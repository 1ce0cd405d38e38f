file /etc/web.key = new
  notifies service web
file /etc/web.crt = new
  notifies service web
  retries 2
service web running
