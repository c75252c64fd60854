{"export":"glossary/list","arguments":{},"answer":{"states":[{"name":"Trial","description":{"meaning":"Fourteen free days, with every feature.","color":"blue"}},{"name":"Active","description":{"meaning":"Paid up, and renews by itself.","color":"green"}},{"name":"Past due","description":{"meaning":"A payment has failed. The customer keeps access while we retry.","color":"amber"}},{"name":"Paused","description":{"meaning":"No access and no charges, until the customer resumes.","color":"violet"}},{"name":"Leaving","description":{"meaning":"Canceled, but paid up until the end of the period.","color":"orange"}},{"name":"Canceled","description":{"meaning":"No access. We keep the customer's data for 90 days.","color":"gray"}}],"events":[{"name":"Payment succeeds","description":{"meaning":"A charge goes through, whether it's the first try or a retry.","color":"gray"}},{"name":"Payment fails","description":{"meaning":"The bank declines a charge.","color":"gray"}},{"name":"Retries run out","description":{"meaning":"The fourth retry fails, two weeks after the first.","color":"gray"}},{"name":"Customer pauses","description":{"meaning":"The customer asks for a break.","color":"gray"}},{"name":"Customer resumes","description":{"meaning":"The customer undoes a pause or a cancellation.","color":"gray"}},{"name":"Customer cancels","description":{"meaning":"The customer cancels, by themselves or through support.","color":"gray"}},{"name":"Period ends","description":{"meaning":"The trial, or the month that was paid for, is over.","color":"gray"}}]}}
{"export":"rules/list","arguments":{},"answer":[{"trigger":{"state":"Active","event":"Customer cancels"},"outcome":{"next":"Leaving","note":"Access lasts until the period ends."}},{"trigger":{"state":"Active","event":"Customer pauses"},"outcome":{"next":"Paused","note":"Unused days are kept as credit."}},{"trigger":{"state":"Active","event":"Payment fails"},"outcome":{"next":"Past due","note":"We retry after 1, 3, 7 and 14 days."}},{"trigger":{"state":"Active","event":"Payment succeeds"},"outcome":{"next":"Active","note":"We send a receipt."}},{"trigger":{"state":"Active","event":"Period ends"},"outcome":{"next":"Active","note":"We charge for the next month."}},{"trigger":{"state":"Canceled","event":"Payment succeeds"},"outcome":{"next":"Canceled","note":"The payment is refunded."}},{"trigger":{"state":"Leaving","event":"Customer resumes"},"outcome":{"next":"Active","note":"It renews on its usual date."}},{"trigger":{"state":"Leaving","event":"Period ends"},"outcome":{"next":"Canceled","note":""}},{"trigger":{"state":"Past due","event":"Customer cancels"},"outcome":{"next":"Canceled","note":"Access ends at once."}},{"trigger":{"state":"Past due","event":"Payment fails"},"outcome":{"next":"Past due","note":"We email the customer each time."}},{"trigger":{"state":"Past due","event":"Payment succeeds"},"outcome":{"next":"Active","note":"The billing date doesn't move."}},{"trigger":{"state":"Past due","event":"Retries run out"},"outcome":{"next":"Canceled","note":"The open invoice is written off."}},{"trigger":{"state":"Paused","event":"Customer cancels"},"outcome":{"next":"Canceled","note":""}},{"trigger":{"state":"Paused","event":"Customer resumes"},"outcome":{"next":"Active","note":"Their credit is used first."}},{"trigger":{"state":"Paused","event":"Period ends"},"outcome":{"next":"Paused","note":"Nothing is charged."}},{"trigger":{"state":"Trial","event":"Customer cancels"},"outcome":{"next":"Canceled","note":"Nothing is charged."}},{"trigger":{"state":"Trial","event":"Payment fails"},"outcome":{"next":"Trial","note":"We ask for another card."}},{"trigger":{"state":"Trial","event":"Payment succeeds"},"outcome":{"next":"Active","note":"The first month starts that day."}},{"trigger":{"state":"Trial","event":"Period ends"},"outcome":{"next":"Canceled","note":"We send one email with an offer to come back."}}]}
{"export":"cases/list","arguments":{},"answer":[{"id":"0664980e1840c8ef0a4be9ebba2ff81f","details":{"title":"Card expires, then is replaced","story":"Two charges fail before the customer notices. We tell them that nothing was lost.","script":{"start":"Active","events":["Payment fails","Payment fails","Payment succeeds"],"expected":"Active"}},"author":"Admin","is_mine":true,"trail":{"states":["Past due","Past due","Active"],"ending":{"reached":"Active"}},"verdict":"agrees"},{"id":"0664980e1840c907f14a4e4b5c72b145","details":{"title":"Never updates their card","story":"The customer ignores every email.","script":{"start":"Active","events":["Payment fails","Retries run out"],"expected":"Canceled"}},"author":"Admin","is_mine":true,"trail":{"states":["Past due","Canceled"],"ending":{"reached":"Canceled"}},"verdict":"agrees"},{"id":"0664980e1840cac9d0a0744fe67c46c8","details":{"title":"Takes the summer off","story":"A teacher signs up, and pauses over the holidays.","script":{"start":"Trial","events":["Payment succeeds","Customer pauses","Period ends","Customer resumes"],"expected":"Active"}},"author":"Admin","is_mine":true,"trail":{"states":["Active","Paused","Paused","Active"],"ending":{"reached":"Active"}},"verdict":"agrees"},{"id":"0664980e1840cb2da9414252f81ab820","details":{"title":"Cancels, then thinks again","story":"The customer comes back before their month is over.","script":{"start":"Active","events":["Customer cancels","Customer resumes","Period ends"],"expected":"Active"}},"author":"Admin","is_mine":true,"trail":{"states":["Leaving","Active","Active"],"ending":{"reached":"Active"}},"verdict":"agrees"},{"id":"0664980e1840ccbc0c8d76afea839e43","details":{"title":"Pays after being canceled","story":"The customer pays the old invoice a day too late. We tell them that this brings them back.","script":{"start":"Active","events":["Payment fails","Retries run out","Payment succeeds"],"expected":"Active"}},"author":"Admin","is_mine":true,"trail":{"states":["Past due","Canceled","Canceled"],"ending":{"reached":"Canceled"}},"verdict":"disagrees"},{"id":"0664980e1840cdb2043e59e1b43e2c7b","details":{"title":"Asks for a break while behind","story":"The customer can't pay this month. We offer a pause, so that they don't have to cancel.","script":{"start":"Active","events":["Payment fails","Customer pauses","Period ends"],"expected":"Paused"}},"author":"Admin","is_mine":true,"trail":{"states":["Past due"],"ending":{"stopped":{"state":"Past due","event":"Customer pauses"}}},"verdict":"stops"}]}
{"export":"cases/count_unsettled","arguments":{},"answer":2}
{"export":"cases/deleted","arguments":{},"answer":[{"id":"0664980e184c805f737969bf35bec097","title":"Late payer","deleted_by":"Admin","deleted_at":"2027-01-09T00:21:34.560Z"}]}
{"export":"changes/history","arguments":{},"answer":[{"id":"0664980e1877782436cac9ec2fbbd8e9","number":3,"title":"Fail to Past due","author":"Admin","saved_at":"2027-01-09T00:21:34.558Z","tally":{"broken":0,"repaired":1,"shifted":2,"rerouted":1}},{"id":"0664980e1867d8876f0d42e95538cf82","number":2,"title":"Fail to Trial","author":"Admin","saved_at":"2027-01-09T00:21:34.553Z","tally":{"broken":1,"repaired":0,"shifted":2,"rerouted":1}},{"id":"0664980e1840cee59100c124ff75a119","number":1,"title":"Record the example's rules","author":"Admin","saved_at":"2027-01-09T00:21:34.541Z","tally":{"broken":0,"repaired":4,"shifted":2,"rerouted":0}}]}
{"export":"proposals/list","arguments":{},"answer":[{"id":"0664980e188ee817a52a34672d4bc58b","title":"Be patient","author":"Admin","opened_at":"2027-01-09T00:21:34.561Z","changes":[{"trigger":{"state":"Past due","event":"Retries run out"},"before":{"next":"Canceled","note":"The open invoice is written off."},"after":{"next":"Paused","note":""}}],"tally":{"broken":1,"repaired":0,"shifted":1,"rerouted":0},"effects":{"0664980e1840c907f14a4e4b5c72b145":"broken","0664980e1840ccbc0c8d76afea839e43":"shifted"},"is_mine":true}]}
{"export":"changes/withdrawn","arguments":{"trigger":null},"answer":[{"id":"0664980e185c200c36ca8566444391b8","title":"By another path","author":"Admin","withdrawn_by":"Admin","withdrawn_at":"2027-01-09T00:21:34.550Z"}]}
{"export":"cases/one","arguments":{"id":"0664980e184c805f737969bf35bec097"},"answer":{"deleted":{"details":{"title":"Late payer","story":"They expect a refund.","script":{"start":"Canceled","events":["Payment succeeds"],"expected":"Canceled"}},"deleted_by":"Admin","deleted_at":"2027-01-09T00:21:34.560Z"}}}
{"export":"discussions/thread","arguments":{"subject_id":"0664980e184c805f737969bf35bec097"},"answer":[{"id":"0664980e1858380d04c7d80036e50995","author":"Admin","at":"2027-01-09T00:21:34.547Z","happening":{"rewrote":[{"start":"Canceled","events":["Payment succeeds"],"expected":"Active"},{"start":"Canceled","events":["Payment succeeds"],"expected":"Canceled"}]}}]}
{"export":"changes/review","arguments":{"id":"0664980e185c200c36ca8566444391b8"},"answer":{"withdrawn":{"summary":{"title":"By another path","reason":""},"author":"Admin","edits":[[{"state":"Trial","event":"Payment succeeds"},{"next":"Past due","note":""}],[{"state":"Leaving","event":"Customer resumes"},{"next":"Paused","note":""}]],"withdrawn_by":"Admin","withdrawn_at":"2027-01-09T00:21:34.550Z"}}}
{"export":"changes/review","arguments":{"id":"0664980e188ee817a52a34672d4bc58b"},"answer":{"replayed":{"id":"0664980e188ee817a52a34672d4bc58b","summary":{"title":"Be patient","reason":""},"author":"Admin","at":"2027-01-09T00:21:34.561Z","impact":{"changes":[{"trigger":{"state":"Past due","event":"Retries run out"},"before":{"next":"Canceled","note":"The open invoice is written off."},"after":{"next":"Paused","note":""}}],"replayed":6,"differences":[{"case":{"id":"0664980e1840c907f14a4e4b5c72b145","title":"Never updates their card","author":"Admin","script":{"start":"Active","events":["Payment fails","Retries run out"],"expected":"Canceled"}},"before":{"states":["Past due","Canceled"],"ending":{"reached":"Canceled"}},"after":{"states":["Past due","Paused"],"ending":{"reached":"Paused"}},"effect":"broken"},{"case":{"id":"0664980e1840ccbc0c8d76afea839e43","title":"Pays after being canceled","author":"Admin","script":{"start":"Active","events":["Payment fails","Retries run out","Payment succeeds"],"expected":"Active"}},"before":{"states":["Past due","Canceled","Canceled"],"ending":{"reached":"Canceled"}},"after":{"states":["Past due","Paused"],"ending":{"stopped":{"state":"Paused","event":"Payment succeeds"}}},"effect":"shifted"}]},"overtaken":[],"is_mine":true,"may_withdraw":true}}}
{"export":"changes/review","arguments":{"id":"0664980e1877782436cac9ec2fbbd8e9"},"answer":{"replayed":{"id":"0664980e1877782436cac9ec2fbbd8e9","number":3,"summary":{"title":"Fail to Past due","reason":""},"author":"Admin","at":"2027-01-09T00:21:34.558Z","impact":{"changes":[{"trigger":{"state":"Active","event":"Payment fails"},"before":{"next":"Trial","note":"We retry after 1, 3, 7 and 14 days."},"after":{"next":"Past due","note":"We retry after 1, 3, 7 and 14 days."}}],"replayed":7,"differences":[{"case":{"id":"0664980e1840c8ef0a4be9ebba2ff81f","title":"Card expires, then is replaced","author":"Admin","script":{"start":"Active","events":["Payment fails","Payment fails","Payment succeeds"],"expected":"Active"}},"before":{"states":["Trial","Trial","Active"],"ending":{"reached":"Active"}},"after":{"states":["Past due","Past due","Active"],"ending":{"reached":"Active"}},"effect":"rerouted"},{"case":{"id":"0664980e1840c907f14a4e4b5c72b145","title":"Never updates their card","author":"Admin","script":{"start":"Active","events":["Payment fails","Retries run out"],"expected":"Canceled"}},"before":{"states":["Trial"],"ending":{"stopped":{"state":"Trial","event":"Retries run out"}}},"after":{"states":["Past due","Canceled"],"ending":{"reached":"Canceled"}},"effect":"repaired"},{"case":{"id":"0664980e1840ccbc0c8d76afea839e43","title":"Pays after being canceled","author":"Admin","script":{"start":"Active","events":["Payment fails","Retries run out","Payment succeeds"],"expected":"Active"}},"before":{"states":["Trial"],"ending":{"stopped":{"state":"Trial","event":"Retries run out"}}},"after":{"states":["Past due","Canceled","Canceled"],"ending":{"reached":"Canceled"}},"effect":"shifted"},{"case":{"id":"0664980e1840cdb2043e59e1b43e2c7b","title":"Asks for a break while behind","author":"Admin","script":{"start":"Active","events":["Payment fails","Customer pauses","Period ends"],"expected":"Paused"}},"before":{"states":["Trial"],"ending":{"stopped":{"state":"Trial","event":"Customer pauses"}}},"after":{"states":["Past due"],"ending":{"stopped":{"state":"Past due","event":"Customer pauses"}}},"effect":"shifted"}]},"overtaken":[],"is_mine":false,"may_withdraw":false}}}
{"export":"changes/review","arguments":{"id":"0664980e1867d8876f0d42e95538cf82"},"answer":{"replayed":{"id":"0664980e1867d8876f0d42e95538cf82","number":2,"summary":{"title":"Fail to Trial","reason":""},"author":"Admin","at":"2027-01-09T00:21:34.553Z","impact":{"changes":[{"trigger":{"state":"Active","event":"Payment fails"},"before":{"next":"Past due","note":"We retry after 1, 3, 7 and 14 days."},"after":{"next":"Trial","note":"We retry after 1, 3, 7 and 14 days."}}],"replayed":7,"differences":[{"case":{"id":"0664980e1840c8ef0a4be9ebba2ff81f","title":"Card expires, then is replaced","author":"Admin","script":{"start":"Active","events":["Payment fails","Payment fails","Payment succeeds"],"expected":"Active"}},"before":{"states":["Past due","Past due","Active"],"ending":{"reached":"Active"}},"after":{"states":["Trial","Trial","Active"],"ending":{"reached":"Active"}},"effect":"rerouted"},{"case":{"id":"0664980e1840c907f14a4e4b5c72b145","title":"Never updates their card","author":"Admin","script":{"start":"Active","events":["Payment fails","Retries run out"],"expected":"Canceled"}},"before":{"states":["Past due","Canceled"],"ending":{"reached":"Canceled"}},"after":{"states":["Trial"],"ending":{"stopped":{"state":"Trial","event":"Retries run out"}}},"effect":"broken"},{"case":{"id":"0664980e1840ccbc0c8d76afea839e43","title":"Pays after being canceled","author":"Admin","script":{"start":"Active","events":["Payment fails","Retries run out","Payment succeeds"],"expected":"Active"}},"before":{"states":["Past due","Canceled","Canceled"],"ending":{"reached":"Canceled"}},"after":{"states":["Trial"],"ending":{"stopped":{"state":"Trial","event":"Retries run out"}}},"effect":"shifted"},{"case":{"id":"0664980e1840cdb2043e59e1b43e2c7b","title":"Asks for a break while behind","author":"Admin","script":{"start":"Active","events":["Payment fails","Customer pauses","Period ends"],"expected":"Paused"}},"before":{"states":["Past due"],"ending":{"stopped":{"state":"Past due","event":"Customer pauses"}}},"after":{"states":["Trial"],"ending":{"stopped":{"state":"Trial","event":"Customer pauses"}}},"effect":"shifted"}]},"overtaken":[],"is_mine":false,"may_withdraw":false}}}
{"export":"changes/review","arguments":{"id":"0664980e1840cee59100c124ff75a119"},"answer":{"replayed":{"id":"0664980e1840cee59100c124ff75a119","number":1,"summary":{"title":"Record the example's rules","reason":""},"author":"Admin","at":"2027-01-09T00:21:34.541Z","impact":{"changes":[{"trigger":{"state":"Active","event":"Customer cancels"},"after":{"next":"Leaving","note":"Access lasts until the period ends."}},{"trigger":{"state":"Active","event":"Customer pauses"},"after":{"next":"Paused","note":"Unused days are kept as credit."}},{"trigger":{"state":"Active","event":"Payment fails"},"after":{"next":"Past due","note":"We retry after 1, 3, 7 and 14 days."}},{"trigger":{"state":"Active","event":"Payment succeeds"},"after":{"next":"Active","note":"We send a receipt."}},{"trigger":{"state":"Active","event":"Period ends"},"after":{"next":"Active","note":"We charge for the next month."}},{"trigger":{"state":"Canceled","event":"Payment succeeds"},"after":{"next":"Canceled","note":"The payment is refunded."}},{"trigger":{"state":"Leaving","event":"Customer resumes"},"after":{"next":"Active","note":"It renews on its usual date."}},{"trigger":{"state":"Leaving","event":"Period ends"},"after":{"next":"Canceled","note":""}},{"trigger":{"state":"Past due","event":"Customer cancels"},"after":{"next":"Canceled","note":"Access ends at once."}},{"trigger":{"state":"Past due","event":"Payment fails"},"after":{"next":"Past due","note":"We email the customer each time."}},{"trigger":{"state":"Past due","event":"Payment succeeds"},"after":{"next":"Active","note":"The billing date doesn't move."}},{"trigger":{"state":"Past due","event":"Retries run out"},"after":{"next":"Canceled","note":"The open invoice is written off."}},{"trigger":{"state":"Paused","event":"Customer cancels"},"after":{"next":"Canceled","note":""}},{"trigger":{"state":"Paused","event":"Customer resumes"},"after":{"next":"Active","note":"Their credit is used first."}},{"trigger":{"state":"Paused","event":"Period ends"},"after":{"next":"Paused","note":"Nothing is charged."}},{"trigger":{"state":"Trial","event":"Customer cancels"},"after":{"next":"Canceled","note":"Nothing is charged."}},{"trigger":{"state":"Trial","event":"Payment fails"},"after":{"next":"Trial","note":"We ask for another card."}},{"trigger":{"state":"Trial","event":"Payment succeeds"},"after":{"next":"Active","note":"The first month starts that day."}},{"trigger":{"state":"Trial","event":"Period ends"},"after":{"next":"Canceled","note":"We send one email with an offer to come back."}}],"replayed":6,"differences":[{"case":{"id":"0664980e1840c8ef0a4be9ebba2ff81f","title":"Card expires, then is replaced","author":"Admin","script":{"start":"Active","events":["Payment fails","Payment fails","Payment succeeds"],"expected":"Active"}},"before":{"states":[],"ending":{"stopped":{"state":"Active","event":"Payment fails"}}},"after":{"states":["Past due","Past due","Active"],"ending":{"reached":"Active"}},"effect":"repaired"},{"case":{"id":"0664980e1840c907f14a4e4b5c72b145","title":"Never updates their card","author":"Admin","script":{"start":"Active","events":["Payment fails","Retries run out"],"expected":"Canceled"}},"before":{"states":[],"ending":{"stopped":{"state":"Active","event":"Payment fails"}}},"after":{"states":["Past due","Canceled"],"ending":{"reached":"Canceled"}},"effect":"repaired"},{"case":{"id":"0664980e1840cac9d0a0744fe67c46c8","title":"Takes the summer off","author":"Admin","script":{"start":"Trial","events":["Payment succeeds","Customer pauses","Period ends","Customer resumes"],"expected":"Active"}},"before":{"states":[],"ending":{"stopped":{"state":"Trial","event":"Payment succeeds"}}},"after":{"states":["Active","Paused","Paused","Active"],"ending":{"reached":"Active"}},"effect":"repaired"},{"case":{"id":"0664980e1840cb2da9414252f81ab820","title":"Cancels, then thinks again","author":"Admin","script":{"start":"Active","events":["Customer cancels","Customer resumes","Period ends"],"expected":"Active"}},"before":{"states":[],"ending":{"stopped":{"state":"Active","event":"Customer cancels"}}},"after":{"states":["Leaving","Active","Active"],"ending":{"reached":"Active"}},"effect":"repaired"},{"case":{"id":"0664980e1840ccbc0c8d76afea839e43","title":"Pays after being canceled","author":"Admin","script":{"start":"Active","events":["Payment fails","Retries run out","Payment succeeds"],"expected":"Active"}},"before":{"states":[],"ending":{"stopped":{"state":"Active","event":"Payment fails"}}},"after":{"states":["Past due","Canceled","Canceled"],"ending":{"reached":"Canceled"}},"effect":"shifted"},{"case":{"id":"0664980e1840cdb2043e59e1b43e2c7b","title":"Asks for a break while behind","author":"Admin","script":{"start":"Active","events":["Payment fails","Customer pauses","Period ends"],"expected":"Paused"}},"before":{"states":[],"ending":{"stopped":{"state":"Active","event":"Payment fails"}}},"after":{"states":["Past due"],"ending":{"stopped":{"state":"Past due","event":"Customer pauses"}}},"effect":"shifted"}]},"overtaken":[],"is_mine":false,"may_withdraw":false}}}
