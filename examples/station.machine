# What is on it now.

file /etc/ntp.conf
  | server pool.ntp.org
setting timezone = UTC
service ntpd running

fail start uplink once "dish is iced over"
