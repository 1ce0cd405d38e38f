file /etc/db.conf = "cache 64"
file /var/db/old.idx = index
service db running

fail write /etc/db.conf always "locked"
  while service db running
