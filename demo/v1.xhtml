<?xml version="1.0" encoding="UTF-8"?>
<html xmlns="http://www.w3.org/1999/xhtml">
  <head><title>Car insurance quote</title></head>
  <body>
    <form method="post" enctype="multipart/form-data" novalidate="novalidate">
      <label>Main driver <input name="driver" required="required"/></label>
      <fieldset disabled="disabled">
        <legend>Second driver (coming soon)</legend>
        <input name="driver"/>
      </fieldset>
      <label><input type="radio" name="cover" value="basic" required="required"/> Basic</label>
      <label><input type="radio" name="cover" value="full"/> Full</label>
      <label><input type="checkbox" name="extra" value="breakdown"/> Breakdown cover</label>
      <button>Get a quote</button>
    </form>
  </body>
</html>
