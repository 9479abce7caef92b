fps 25
1073 237 327 223 306 275 220 301 216 288 222 226 286 358 232 250 322 380 313 281 385 218 364 262 235
924 265 356 242 314 325 277 308 221 220 247 332 286 266 315 291 263 352 335 253 313 304 367 341 261
1545 231 285 346 237 298 217 330 347 313 367 266 335 316 314 292 361 380 295 329 220 336 326 388 357
1044 279 330 214 293 240 231 220 348 233 254 280 366 224 290 308 369 357 365 260 284 274 369 382 237
966 251 252 297 316 257 210 285 276 311 381 334 302 321 331 219 371 350 367 353 280 281 228 324 221
888 247 239 271 219 210 237 228 275 214 367 320 236 255 272 275 232 362 388 293 297 225 228 271 257
2155 358 321 571 457 354 461 322 457 579 548 502 385 414 360 523 458 525 404 375 534 580 545 532 535
2059 376 454 411 322 322 390 384 501 573 435 567 581 572 413 374 376 368 370 483 558 541 444 491 530
1351 493 560 526 517 444 363 528 404 531 577 421 423 570 510 360 349 355 559 532 354 538 579 492 409
1852 350 318 577 490 457 567 432 550 538 371 382 394 379 473 385 428 350 560 410 438 472 559 428 562
6406 1630 1622 1137 1542 1295 1123 1887 1285 1574 1816 1654 1432 1617 1653 1872 1221 1657 1358 1385 1861 1607 1659 1849 1995
6182 1708 1605 1611 1785 1554 1631 1578 2023 1791 1961 2024 1369 1657 2025 1926 1251 1236 1544 1189 1351 1190 1762 1872 1981
5073 1807 1753 1257 1967 2048 1330 2034 1502 1587 2070 1919 1275 1534 1614 1445 1307 1425 1813 1138 1651 1542 1137 1438 1718
6447 1181 2065 1876 2052 1220 1374 1158 1867 1379 1244 1525 1994 1906 1368 1263 2002 1667 1792 1205 1175 1780 1528 1189 2020
1080 295 187 303 184 304 243 225 257 314 215 194 254 210 191 199 182 205 221 220 288 218 250 201 227
710 212 177 284 257 203 246 315 190 297 239 249 300 233 251 278 322 226 299 281 270 235 227 183 194
742 286 213 199 187 301 305 275 217 211 218 243 198 241 214 319 320 257 211 319 221 228 175 232 246
1001 205 250 175 214 188 234 181 178 220 209 262 254 287 273 282 306 233 223 322 197 283 271 181 300
1235 269 285 296 195 253 250 300 295 298 262 308 277 278 209 179 194 229 190 300 258 269 268 277 248
701 294 287 250 255 273 184 285 212 186 214 284 205 285 321 249 232 246 277 290 267 271 186 197 213
2291 441 520 353 368 430 551 557 552 437 504 489 489 385 618 409 643 630 355 487 595 640 484 430 412
2534 413 524 392 507 635 389 596 502 616 561 419 619 495 357 351 497 485 440 392 453 444 602 350 575
2406 386 627 563 620 436 461 467 649 526 458 478 432 364 380 600 435 630 424 429 503 406 462 636 615
9022 2049 2371 2402 1956 2150 1386 2164 1843 2188 2064 1656 1385 2386 1475 1868 1721 1669 2172 2442 1626 2077 1672 1965 1779
6083 1514 1566 2362 1896 1580 2363 2465 1842 1489 1549 1433 1719 1433 1602 1624 1979 2341 2184 1800 1801 1927 1759 1715 1400
6585 2433 1473 1903 2047 2313 1576 1638 1613 1785 1838 2417 2297 2325 1354 1366 2138 2351 1869 1999 1330 1776 2386 2271 2305
1540 254 229 237 304 332 379 339 326 347 292 309 217 350 251 375 326 264 233 255 324 335 230 222 304
1259 279 250 318 211 264 292 382 326 369 295 252 254 382 336 265 213 299 331 285 256 330 376 250 216
1083 285 332 245 353 343 300 246 384 266 357 251 249 346 263 381 299 243 250 285 329 380 236 280 248
1541 235 219 220 280 371 369 341 389 377 269 243 378 344 215 329 278 277 269 240 210 260 273 381 232
