file /etc/resolv.conf = "nameserver 10.0.0.1\n"
  notifies service dhcp
service dhcp running
