# gear

Locks all the equipment that a recording session needs, or none of it.
