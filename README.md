# When Shop Earnings Unlock

Replays a craft shop's orders, shipments and disputes into held and released earnings.
