# What should be on the station's server.

file /etc/ntp.conf
  | server gps.station
  | driftfile /var/lib/ntp/drift
  notifies service ntpd
setting timezone = Antarctica/McMurdo
  notifies service ntpd
service ntpd running

service uplink running
service mail running
  requires service uplink
