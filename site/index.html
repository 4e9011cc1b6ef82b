<!doctype html>
<html lang="en">
<head>
  <meta charset="utf-8">
  <meta name="viewport" content="width=device-width, initial-scale=1">
  <title>Saw the Taste Tree</title>
  <meta name="description" content="Grow your book club’s ratings into a tree of tastes, and saw it into like-minded groups.">
  <link rel="icon" href="data:image/svg+xml,%3Csvg xmlns=%27http://www.w3.org/2000/svg%27 viewBox=%270 0 16 16%27%3E%3Ctext y=%2713%27 font-size=%2713%27%3E🌳%3C/text%3E%3C/svg%3E">
  %SCRIPTS%
  %STYLES%
</head>
<body></body>
</html>
