// The night that a first visit shows.
import time
import ./shift { Shift }

const notes = """
  Thu 16:40 INC-4807 opened @harbour P2 X-ray viewer won't load
  Thu 17:05 INC-4807 responded, day shift suspects the licence
  22:14 INC-4812 opened @northgate P2 Depot VPN keeps dropping
  22:21 INC-4812 responded, pulling the firewall logs
  22:48 INC-4813 opened @kestrel P1 Card terminals offline
  22:55 INC-4813 responded
  23:40 INC-4812 waiting on customer to restart the router
  00:05 INC-4812 customer replied, no better
  00:20 INC-4813 fixed, renewed the gateway certificate
  01:30 backups all finished clean
  02:10 INC-4815 opened @millers P2 Label printer offline
  03:05 INC-4816 opened @kestrel P3 Guest wifi slow on floor 3
  03:20 INC-4816 responded, waiting on customer for room numbers
  04:12 INC-4815 responded, a new driver didn't help
  23:15 INC-4812 ISP sees errors on the line, their ref 88213
  05:40 INC-4812 next: chase the ISP for an engineer
  06:20 INC-4815 next: talk Sam through swapping in the spare
  06:48 INC-4818 opened @northgate P2 Scanners can't log in
  """

const customers = """
  Northgate Logistics
    hours 24/7
    P1 respond 15m fix 4h
    P2 respond 30m fix 8h
    P3 respond 2h fix 24h

  Harbour Dental
    hours Mon-Fri 08:00-18:00, Sat 09:00-13:00
    closed 2027-01-01
    P1 respond 30m fix 4h
    P2 respond 1h fix 8h

  Miller's Bakery @millers
    hours daily 04:00-14:00
    P1 respond 15m fix 2h
    P2 respond 30m fix 4h

  Kestrel Hotels
    hours 24/7
    P1 respond 15m fix 3h
    respond 30m fix 6h
  """

pub const example_shift = Shift {
  date: time.Date { year: 2027, month: 1, day: 7 },
  notes,
  customers,
  is_example: true,
}
