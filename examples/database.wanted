file /etc/db.conf = "cache 512"
  pauses service db
file /var/db/old.idx absent
  pauses service db
service db running
