# Kiosk Repair Invoices

An HTTP service on Postgres that matches a contractor's visits and invoices to an airport's reported kiosk faults.
