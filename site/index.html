<!doctype html>
<html lang="en">
<head>
  <meta charset="utf-8">
  <meta name="viewport" content="width=device-width, initial-scale=1">
  <title>Whose Skeleton Is It</title>
  <meta name="description" content="Two curators assemble one fossil, each trying to make it a different animal.">
  <meta name="theme-color" content="#111c1b">
  <link rel="icon" href="/icon.svg" type="image/svg+xml">
  %SCRIPTS%
  %STYLES%
</head>
<body></body>
</html>
