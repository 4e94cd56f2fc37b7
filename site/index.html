<!doctype html>
<html lang="en">
<head>
  <meta charset="utf-8">
  <meta name="viewport" content="width=device-width, initial-scale=1">
  <meta name="description" content="Draw marker lines on a deck of punched cards, drop it, and see if the clerk can put it back in order.">
  <title>Stripe the Deck</title>
  %SCRIPTS%
  %STYLES%
</head>
<body></body>
</html>
