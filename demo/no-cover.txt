------formdata-undici-080869451224
Content-Disposition: form-data; name="driver"

Ann
------formdata-undici-080869451224
Content-Disposition: form-data; name="extra"

breakdown
------formdata-undici-080869451224--
