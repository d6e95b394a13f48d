# Substitute Parts Wire

A broker that matches suppliers' offers of resistors and capacitors to buyers' needs, over TCP.
