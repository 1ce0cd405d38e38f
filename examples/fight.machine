service dhcp running
after restart dhcp
  leaves file /etc/resolv.conf = "nameserver 10.9.9.9\n"
