doorstep ee63ec39cb0fbc5e
atrium e6e32d4c1992728b
pond f29e5926e425f328
corridor f78f7e30d9441ac8
ivy c6fbbedabf2d1f3e
baths c2de9326ead409f7
hall 6a9a573fb36e41cf
court e052d6d710bda831
ducks 8566606ee6caf037
governor 1caf8bfd666d57f5
lot-1 2e1ce84df0e43069
lot-101 21c7030f6d546888
lot-201 cd6ea605ca4e5c3f
lot-301 c114164d6821806f
lot-401 6b2fcebdcd8a7961
lot-501 a954336ec2ea0bba
lot-601 18fccbf4ad4bdecc
lot-701 a2c0ba14b58cc077
lot-801 3682b7376c9411c9
lot-901 dace0fbf3f991180
lot-1001 f3a86e30b812c363
lot-1101 07adf2b47398a27c
lot-1201 84f78f1efec23f98
lot-1301 0aeac46e2b157f65
lot-1401 510a35ef63b90a97
lot-1501 e9a32234d86764cc
lot-1601 261eda24e1cc847b
lot-1701 0b1b9f87b7a2f0a3
lot-1801 36b823ee8c4d3c74
lot-1901 230398619c29e31e
lot-2001 c068a088928e179f
lot-2101 5c63eda002bb3fbb
lot-2201 260244f8c6357841
lot-2301 c08722e66030dfba
lot-2401 146e55b498d87169
lot-2501 aa113e095db36dbb
lot-2601 8a199eb89fd0b095
lot-2701 1d79e49d953d65d5
lot-2801 0cd950fa580fce3e
lot-2901 61b4209872050c3d
lot-3001 3025005b92f050ac
lot-3101 09883e0ade492498
lot-3201 43586552a80f8b38
lot-3301 63ef79f6d5326544
lot-3401 99250d2bbf36a8d5
lot-3501 d3888a5cb1013996
lot-3601 536ad38d0023325f
lot-3701 d3d38ec0d109f80b
lot-3801 3290d20415c01545
lot-3901 a4ebd0e4db52d5e4
lot-4001 6f59c9432ad2fd05
lot-4101 621374f49c9d1e16
lot-4201 68853501241a7397
lot-4301 8212240ea6d91458
lot-4401 2a4568a8c702a855
lot-4501 fffcc4956e97a7a2
lot-4601 aa1261f2f18ecc97
lot-4701 15ab19d9ca39c9de
lot-4801 563e12c7f137cbef
lot-4901 ac40a1bf1033972e
lot-5001 ee35de0c2e813d8c
lot-5101 4c2fa4ba2d5874e2
lot-5201 d3bbee38e9426166
lot-5301 d3178b9bcf8ef089
lot-5401 9cf767e613b9bb09
lot-5501 90d25ee0a3a49580
lot-5601 93ee209b379b0bd6
lot-5701 985f81f2c05031f3
lot-5801 7541a747a817e688
lot-5901 1e8e8cc9722fd368
lot-6001 37bd60b7ccbb5038
lot-6101 afb6c5575805c486
lot-6201 7592a033ba3f26bd
lot-6301 ea3d88529c7847f5
lot-6401 07976dba3712010a
lot-6501 790284205baf2d4f
lot-6601 651418538c5871e3
lot-6701 b9493c8e7fcae7b9
lot-6801 afe09d8c63ce0546
lot-6901 4becc2b511928357
lot-7001 a018d012396fd65e
lot-7101 7aa14958e0f77523
lot-7201 7cafa3e5e7ee8446
lot-7301 9e8187645adc797f
lot-7401 30661c088d6e98f8
lot-7501 f816eaf87f94c219
lot-7601 d588875ae05e93ad
lot-7701 b920c2b5cb0f3836
lot-7801 10f88693b31a8a6d
lot-7901 22b6bd370077fd9d
lot-8001 8d9b253bd78293d3
lot-8101 cc61033ff9bdc856
lot-8201 d14ded752d826004
lot-8301 74b3a368e90e5876
lot-8401 1835017b20af1872
lot-8501 5677a064af037842
lot-8601 05f0b40e75d24080
lot-8701 49f4dd633b1e645f
lot-8801 dafb619e22189da2
lot-8901 ebf5f3d31cc7c516
lot-9001 77af2dda7c12d8f4
lot-9101 001e6cac744982df
lot-9201 661c0cbe6c08009e
lot-9301 954869a2c1fba772
lot-9401 ea009063f1a64052
lot-9501 e85b0aa380970d8c
lot-9601 994ee0301d919eff
lot-9701 7a309c69f312aac2
lot-9801 95f6b913cfd6d28a
lot-9901 65bb95c58381ae85
