xxxxxxxx xxxxxxx/x...... xxxxxxx/.x..... xxxxxxx/..x.... xxxxxxx/...x... xxxxxx/xx....
xxxxxx/x.x... xxxxxx/x..x.. xxxxxx/x...x. xxxxxx/x....x xxxxxx/x...../x..... xxxxxx/.xx...
xxxxxx/.x.x.. xxxxxx/.x..x. xxxxxx/.x..../.x.... xxxxxx/..xx.. xxxxxx/..x.../..x... xxxxxx./.....xx
xxxxx/xxx.. xxxxx/xx.x. xxxxx/xx..x xxxxx/xx.../x.... xxxxx/xx.../.x... xxxxx/x.xx. xxxxx/x.x.x
xxxxx/x.x../x.... xxxxx/x.x../..x.. xxxxx/x..x./x.... xxxxx/x..x./...x. xxxxx./x...xx
xxxxx/x...x/x.... xxxxx/x..../xx... xxxxx/x..../x..../x.... xxxxx/.xxx. xxxxx/.xx../.x...
xxxxx/.xx../..x.. xxxxx/.x.x./.x... xxxxx./.x..xx xxxxx/.x.../xx... xxxxx/.x.../.xx..
xxxxx/.x.../.x.../.x... xxxxx./..x.xx xxxxx/..x../.xx.. xxxxx/..x../..x../..x.. xxxxx./...xxx
xxxxx../....xxx xxxxx./....xx/....x. xxxxx./....xx/.....x xxxxx./....x./....xx xxxx.x/...xxx
xxxx/xxxx xxxx/xxx./x... xxxx/xxx./.x.. xxxx/xxx./..x. xxxx./xx.xx xxxx/xx.x/x... xxxx/xx.x/.x..
xxxx/xx.x/...x xxxx/xx../xx.. xxxx/xx../x.../x... xxxx/xx../.xx. xxxx/xx../.x../.x.. xxxx./x.xxx
xxxx/x.x./xx.. xxxx/x.x./x.x. xxxx/x.x./x.../x... xxxx/x.x./.xx. xxxx/x.x./..xx xxxx/x.x./..x./..x.
xxxx../x..xxx xxxx./x..xx/x.... xxxx./x..xx/...x. xxxx./x..xx/....x xxxx/x..x/xx.. xxxx/x..x/x..x
xxxx/x..x/x.../x... xxxx./x..x./...xx xxxx/x.../xxx. xxxx/x.../xx../.x.. xxxx./.xxxx xxxx/.xx./xx..
xxxx/.xx./.xx. xxxx/.xx./.x../.x.. xxxx../.x.xxx xxxx./.x.xx/.x... xxxx./.x.xx/...x.
xxxx./.x.xx/....x xxxx./.x.x./...xx xxxx/.x../xxx. xxxx/.x../xx../x... xxxx/.x../xx../.x..
xxxx/.x../.xxx xxxx/.x../.xx./.x.. xxxx/.x../.xx./..x. xxxx/.x../.x../xx.. xxxx/.x../.x../.xx.
xxxx/.x../.x../.x../.x.. xxxx../..xxxx xxxx./..xxx/..x.. xxxx./..xxx/...x. xxxx./..xxx/....x
xxxx./..xx./...xx xxxx./..x../..xxx xxxx.../...xxxx xxxx../...xxx/...x.. xxxx../...xxx/....x.
xxxx../...xxx/.....x xxxx./...xx/..xx. xxxx./...xx/...xx xxxx./...xx/...x./...x.
xxxx../...xx./....xx xxxx./...xx/....x/....x xxxx./...x./..xxx xxxx../...x../...xxx
xxxx./...x./...xx/...x. xxxx./...x./...xx/....x xxxx./...x./...x./...xx xxx.xx/..xxx. xxx.x/x.xxx
xxx.x/..xxx/..x.. xxx.x/..xxx/...x. xxx.x/..xxx/....x xxx./xxxx/x... xxx./xxxx/.x.. xxx./xxxx/..x.
xxx./xxxx/...x xxx/xxx/xx. xxx/xxx/x.x xxx/xxx/.x./.x. xxx./xxx./..xx xxx./xx../.xxx
xxx/xx./.xx/.x. xxx/xx./.xx/..x xxx/xx./.x./xx. xxx/xx./.x./.xx xxx/xx./.x./.x./.x.
xxx../x.xxx/x.... xxx../x.xxx/..x.. xxx../x.xxx/...x. xxx../x.xxx/....x xxx./x.xx/xx..
xxx./x.xx/x.x. xxx./x.xx/x..x xxx./x.xx/.xx. xxx./x.xx/..xx xxx./x.xx/..x./..x. xxx../x.xx./...xx
xxx./x.xx/...x/...x xxx/x.x/xxx xxx./x.x./x.xx xxx./x.x./.xxx xxx../x.x../..xxx xxx./x.x./..xx/..x.
xxx./x.x./..xx/...x xxx./x.x./..x./..xx xxx../.xxxx/.x... xxx../.xxxx/..x.. xxx../.xxxx/...x.
xxx../.xxxx/....x xxx./.xxx/xx.. xxx./.xxx/.xx. xxx./.xxx/.x.x xxx./.xxx/.x../.x.. xxx./.xxx/..xx
xxx./.xxx/..x./..x. xxx../.xxx./...xx xxx./.xxx/...x/...x xxx./.xx./.xxx xxx../.xx../..xxx
xxx./.xx./..xx/..x. xxx./.xx./..xx/...x xxx./.xx./..x./..xx xxx/.x./xxx/x.. xxx/.x./xxx/.x.
xxx/.x./xx./xx. xxx/.x./xx./.xx xxx/.x./xx./.x./.x. xxx./.x../.xxx/.x.. xxx./.x../.xxx/..x.
xxx./.x../.xxx/...x xxx./.x../.xx./..xx xxx/.x./.x./xxx xxx/.x./.x./xx./x.. xxx/.x./.x./xx./.x.
xxx./.x../.x../.xxx xxx/.x./.x./.x./xx. xxx/.x./.x./.x./.x./.x. xxx.../..xxxx/..x...
xxx.../..xxxx/...x.. xxx.../..xxxx/....x. xxx.../..xxxx/.....x xxx../..xxx/.xx.. xxx../..xxx/..xx.
xxx../..xxx/..x.x xxx../..xxx/..x../..x.. xxx../..xxx/...xx xxx../..xxx/...x./...x.
xxx.../..xxx./....xx xxx../..xxx/....x/....x xxx./..xx/xxx. xxx./..xx/.xx./.x.. xxx./..xx/.xx./..x.
xxx./..xx/..xx/..x. xxx./..xx/..x./.xx. xxx./..xx/..x./..xx xxx./..xx/..x./..x./..x.
xxx.../..xx../...xxx xxx../..xx./...xx/...x. xxx../..xx./...xx/....x xxx../..xx./...x./...xx
xxx./..x./.xxx/.x.. xxx./..x./.xxx/..x. xxx./..x./.xxx/...x xxx./..x./.xx./..xx
xxx../..x../..xxx/..x.. xxx../..x../..xxx/...x. xxx../..x../..xxx/....x xxx./..x./..xx/.xx.
xxx./..x./..xx/..xx xxx./..x./..xx/..x./..x. xxx../..x../..xx./...xx xxx../..x../..x../..xxx
xxx./..x./..x./..xx/..x. xxx./..x./..x./..xx/...x xxx./..x./..x./..x./..xx xx.xx/.xxx./.x...
xx.xx/.xxx./..x.. xx.x/xxxx/.x.. xx.x/xxxx/..x. xx.x./.xxxx/.x... xx.x./.xxxx/..x..
xx.x./.xxxx/...x. xx.x./.xxxx/....x xx.x/.xxx/xx.. xx.x/.xxx/.xx. xx.x/.xxx/.x../.x..
xx.x/.xxx/..x./..x. xx.x./.xxx./...xx xx..xx/.xxxx. xx..x/.xxxx/.x... xx..x/.xxxx/..x..
xx..x/.xxxx/...x. xx.../xxxxx/.x... xx.../xxxxx/..x.. xx.../xxxxx/...x. xx.../xxxxx/....x
xx../xxxx/.xx. xx../xxxx/.x.x xx../xxxx/.x../.x.. xx../xxxx/..xx xx../xxxx/..x./..x.
xx.../xxxx./...xx xx../xxx./..xx/..x. xx../xxx./..xx/...x xx../xxx./..x./..xx xx..../.xxxxx/.x....
xx..../.xxxxx/..x... xx..../.xxxxx/...x.. xx..../.xxxxx/....x. xx..../.xxxxx/.....x
xx.../.xxxx/xx... xx.../.xxxx/.xx.. xx.../.xxxx/.x.x. xx.../.xxxx/.x..x xx.../.xxxx/.x.../.x...
xx.../.xxxx/..xx. xx.../.xxxx/..x.x xx.../.xxxx/..x../..x.. xx.../.xxxx/...x./...x.
xx..../.xxxx./....xx xx../.xxx/xx../.x.. xx../.xxx/.xx./.x.. xx../.xxx/.xx./..x.
xx../.xxx/.x.x/.x.. xx../.xxx/.x../xx.. xx../.xxx/.x../.xx. xx../.xxx/.x../.x../.x..
xx../.xxx/..xx/..x. xx../.xxx/..x./.xx. xx../.xxx/..x./..xx xx../.xxx/..x./..x./..x.
xx.../.xxx./...xx/...x. xx.../.xxx./...xx/....x xx.../.xxx./...x./...xx xx./.xx/xxx/.x.
xx./.xx/xx./.xx xx./.xx/xx./.x./.x. xx../.xx./.xxx/.x.. xx../.xx./.xxx/..x. xx../.xx./.xxx/...x
xx./.xx/.xx/xx. xx./.xx/.xx/.x./.x. xx../.xx./.xx./..xx xx./.xx/.x./xx./.x. xx./.xx/.x./.xx/.x.
xx./.xx/.x./.x./xx. xx./.xx/.x./.x./.xx xx./.xx/.x./.x./.x./.x. xx.../.xx../..xxx/..x..
xx.../.xx../..xxx/...x. xx.../.xx../..xxx/....x xx../.xx./..xx/.xx. xx../.xx./..xx/..x./..x.
xx.../.xx../..xx./...xx xx./.xx/..x/.xx/.x. xx../.xx./..x./..xx/..x. xx../.xx./..x./..x./..xx
xx.../.x.xx/.xxx. xx../.x.x/.xxx/.x.. xx../.x.x/.xxx/..x. xx../.x../xxxx/.x.. xx../.x../xxxx/..x.
xx../.x../xxxx/...x xx./.x./xxx/.x./.x. xx./.x./xx./.xx/.x. xx./.x./xx./.x./.xx
xx.../.x.../.xxxx/.x... xx.../.x.../.xxxx/..x.. xx.../.x.../.xxxx/...x. xx.../.x.../.xxxx/....x
xx../.x../.xxx/.xx. xx../.x../.xxx/.x../.x.. xx../.x../.xxx/..x./..x. xx./.x./.xx/xx./.x.
xx./.x./.xx/.xx/.x. xx./.x./.xx/.x./xx. xx./.x./.xx/.x./.x./.x. xx../.x../.xx./..xx/..x.
xx../.x../.xx./..x./..xx xx./.x./.x./xxx/.x. xx../.x../.x../.xxx/.x.. xx../.x../.x../.xxx/..x.
xx./.x./.x./.xx/.x./.x. xx./.x./.x./.x./.xx/.x. xx./.x./.x./.x./.x./.xx .xxx./xx.xx/.x...
.xx../xxxxx/.x... .xx../xxxxx/..x.. .xx../xxxxx/...x. .xx./xxxx/.xx. .xx./xxxx/.x../.x..
.xx./xxx./..xx/..x. .xx./xx../.xxx/.x.. .xx./xx../.xxx/..x. .xx./.x../xxxx/.x.. .xx./.x../xxxx/..x.
.x.x./xxxxx/.x... .x.x./xxxxx/..x.. .x..../xxxxxx/.x.... .x..../xxxxxx/..x... .x..../xxxxxx/...x..
.x..../xxxxxx/....x. .x.../xxxxx/.x.../.x... .x.../xxxxx/..x../..x.. .x.../xxxxx/...x./...x.
.x../xxxx/.xx./.x.. .x../xxxx/.xx./..x. .x../xxxx/..x./..x./..x. .x.../xxxx./...xx/...x.
.x../xxx./.xxx/..x. .x.../xxx../..xxx/..x.. .x.../xxx../..xxx/...x. .x../xxx./..xx/..x./..x.
.x../.xxx/xxx./..x. .x../.xxx/xx../.x../.x.. .x../.x../xxxx/.x../.x.. .x../.x../xxxx/..x./..x.
.x./.x./xxx/.x./.x./.x. .x./.x./xx./.xx/.x./.x.
