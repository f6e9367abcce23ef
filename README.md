# Ten Nail Price Builder

A library that prices a manicure finger by finger, and a small command that drives it.
