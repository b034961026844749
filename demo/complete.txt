POST /quote HTTP/1.1
Content-Type: multipart/form-data; boundary=----formdata-undici-075128954647
Content-Length: 468

------formdata-undici-075128954647
Content-Disposition: form-data; name="driver"

Ann
------formdata-undici-075128954647
Content-Disposition: form-data; name="driver"

Bob
------formdata-undici-075128954647
Content-Disposition: form-data; name="cover"

full
------formdata-undici-075128954647
Content-Disposition: form-data; name="licence"; filename="licence.txt"
Content-Type: text/plain

A scan of the licence.
------formdata-undici-075128954647--
